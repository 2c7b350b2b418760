import ../review/checking { reviewed }
import ../rules/fixtures { day, entrants, mourning, plain_case }
import ./meanings { meaning }

test "a dead party is found by name, whatever else was entered in the name's field" {
  entered = each(
    "Dr. (Mrs.) Gita Bai",
    "1. Gita Bai",
    "3(a). Gita Bai",
    "Sau. Gita Bai",
    "Gita Bai c/o Ram Lal",
    "Gita Bai through LRs",
    "Devamma (alias Gita Bai)",
  )
  expect reviewed("Gita Bai shall pay.", case: mourning(entered)).count(:flagged) == 1
}

test "or if her whole name is also an honorific" {
  expect reviewed("Kumari shall pay.", case: mourning("Smt. Kumari")).count(:flagged) == 1
}

test "two people in a list aren't taken for a third who has both their names" {
  draft = each("Bhim, Rao and Asha shall pay.", "Notice has gone to Bhim. Rao shall prove it.")
  expect reviewed(draft, case: mourning(each("Bhim", "Rao"))).count(:flagged) == 1
}

test "names are found whatever their honorifics and punctuation" {
  var case = plain_case()
  people =
    entrants(:second, ["Smt. K.R. Uma alias Umadevi", "Bhim s/o Gopal", "Farid", "The State"])
  case.register.record(day("2001-01-01"), :addition, "", people)
  expect meaning("K R Uma, or Umadevi", case: case) == "D6; D6"
  expect meaning("BHIM RAO and Bhim", case: case) == "D1; D7"
  expect meaning("Farid's land", case: case) == "D5 D8"
  expect meaning("The State must state why", case: case) == "D9"
}
