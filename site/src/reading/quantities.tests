import ../review/checking { reported }

// Which of the four tests take the words for a quantity, from the strictest to the loosest.
fn passed(words: Str) -> Text {
  tokens = Tokens(words)
  answers = [
    ("sum", is_date_or_sum(tokens, 0)),
    ("surely", is_surely_quantity(tokens, 0)),
    ("probably", is_probably_quantity(tokens, 0)),
    ("possibly", is_possibly_quantity(tokens, 0, 1)),
  ]
  answers.filter(it => it.1).map(it => it.0).join(" ")
}

test passed {
  "4 lakh"           => "sum surely probably possibly"
  "4 per cent"       => "sum surely probably possibly"
  "4 lacs"           => "sum surely probably"
  "4.05.2020"        => "sum surely probably"
  "four lakh"        => "sum possibly"
  "4 more weeks"     => "surely probably possibly"
  "1/4th"            => "surely probably"
  "4 years"          => "probably possibly"
  "4 copies"         => "probably possibly"
  "4 share the well" => "possibly"
  "4 each pay"       => "possibly"
  "4th"              => "possibly"
  "one-sixth"        => "possibly"
  "4 shall pay"      => ""
}

test "a quantity or a paragraph's number after a title doesn't hide the rest of the side" {
  draft = each(
    "Give the defendants one last opportunity.",
    "Allot the defendants one-sixth share.",
    "Call the defendants one by one.",
    "Costs on the defendants\n3. Decree be drawn.",
  )
  expect reported(draft) == ["defendants: 2 2(b) 4 5"]
}
