import ../review/checking { reviewed }
import ../rules/fixtures { mourning }

test "a dead party is found by name, whatever else was entered in the name's field" {
  entered = each(
    "Dr. (Mrs.) Gita Bai",
    "1. Gita Bai",
    "3(a). Gita Bai",
    "Sau. Gita Bai",
    "Gita Bai c/o Ram Lal",
    "Gita Bai through LRs",
    "Devamma (alias Gita Bai)",
  )
  expect reviewed("Gita Bai shall pay.", case: mourning(entered)).count(:flagged) == 1
}

test "or if her whole name is also an honorific" {
  expect reviewed("Kumari shall pay.", case: mourning("Smt. Kumari")).count(:flagged) == 1
}

test "two people in a list aren't taken for a third who has both their names" {
  draft = each("Bhim, Rao and Asha shall pay.", "Notice has gone to Bhim. Rao shall prove it.")
  expect reviewed(draft, case: mourning(each("Bhim", "Rao"))).count(:flagged) == 1
}
