// Tells whether an order that's to be changed is still the one that the typist chose.
import ./order { Order }
import ./register { Register }

// An order as the typist saw it, when a form or a question about it opened. A deletion moves the
// later orders up, perhaps putting one just like it at `at`, so the register's are noted too.
pub data Original { at: Size, order: Order, deletions: List<Size> }

pub fn Original.new(register: Register, at: Size) -> Original {
  require at < register.orders.size
  claim result.at == at and result.is_still_in(register)

  Original { at, order: register.orders[at], deletions: register.deletions }
}

pub fn Original.is_still_in(self, register: Register) -> Bool {
  register.deletions == @deletions and register.orders.get(@at) == @order
}
