import ../review/checking { points }

test "a blank line after a name or a remark of one word doesn't hide the rest" {
  said = each(", Kamala Deshmukh,", " (served)", ", Kamala Deshmukh (served),")
  expect points("Defendants 3{said}\n\nto 6 shall pay.")[0].contains("Defendant 4, Defendant 5")
}

test "but parties who are set out one to a paragraph aren't a range" {
  said = each(" - Shankar Patil", "—a farmer—", "—a farmer")
  expect points("Defendant No. 1{said}\n\nDefendant No. 3{said}\n\nDefendant No. 6").is_empty()
}

test "only a party's name is stepped over at the start of a paragraph" {
  expect points("Serve defendant 3,\n\nRam Lal and 2 clerks shall attend.").is_empty()
  expect points("Serve defendant 3,\n\nKamala Deshmukh and 2 shall attend.")[0]
    .ends_with("The number couldn't be read")
}
