// The heading, beside the orders that made it.
import icons { Icon }
import ../calendar
import ../forms/order_form { OrderForm }
import ../rules/case { Case }
import ../rules/english { dotted }
import ../rules/memo { memo_on }
import ./order_dialog { OrderDialog }
import ./orders { Orders }
import ./paper { Paper }

pub view HeadingScreen(case: Case) {
  var order_form: OrderForm? = none
  live memo = memo_on(case, calendar.as_on)
  live filed_on = case.register.filed_on()

  <div class="spread">
    <section aria-labelledby="heading-title">
      <header class="bar"><h2 id="heading-title">"Heading"</h2></header>
      if calendar.as_on < @filed_on {
        <p class="empty">"There's no heading before the case was filed, on {dotted(@filed_on)}."</p>
      } else {
        <Paper memo={@memo}/>
      }
    </section>
    <section class="screen-only" aria-labelledby="orders-title">
      <header class="bar">
        <h2 id="orders-title">"Orders"</h2>
        <button class="primary" on.click={@order_form = OrderForm { kind: :substitution }}>
          <Icon name={icons.plus}/>"Record an order"
        </button>
      </header>
      <Orders case={case}/>
    </section>
  </div>
  if @order_form is some(form) {
    <OrderDialog case={case} initial={form} on.close={@order_form = none}/>
  }
}
