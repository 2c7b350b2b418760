import ../review/checking { reported }

test "a list goes on after “nor”, in figures or ordinals" {
  expect reported(
    "Neither defendant No.3 nor No.4 has appeared. Neither the 4th nor the 3rd defendant has replied."
  ) == ["defendant No.3 nor No.4: 4", "4th nor the 3rd defendant: 4"]
}

test "a list goes on after “together with”, and after “and” whatever follows" {
  expect reported(
    "Defendants 1 and 3 together with 5 shall pay. Defendant No.1 and 4 share the well."
  ) == ["Defendants 1 and 3 together with 5: 5", "Defendant No.1 and 4: 4"]
}
