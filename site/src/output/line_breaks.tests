import ../rules/drawn_cases { Story }

fn numbers(text: Str) -> List<Text> { runs(text).filter(run => run.is_number).map(run => run.text) }

test "an heir's number is one run, with the punctuation that touches it" {
  expect numbers(
    "Defendant 2(b), Vijay, died on 08.05.2021, and was succeeded by 2(b)(i) and 2(b)(ii)."
  ) == ["2(b),", "2(b)(i)", "2(b)(ii)."]
  expect numbers("“D2(b)(i),2(b)(ii)”") == ["“D2(b)(i),", "2(b)(ii)”"]
  expect numbers("Nos.2 (b) (i), 2-A and 2/1") == ["2 (b) (i),", "2-A", "2/1"]
  expect numbers("D2(a)(i)-D2(a)(ii), 3-5 and 6(a) to (b)(ii)")
    == ["D2(a)(i)", "D2(a)(ii),", "6(a)", "(b)(ii)"]
  expect numbers("राम 2 (since dead), Co-operative Bank (Ltd), 3( and 4-").is_empty()
}

test "every number of a case is one run" (story: Story) {
  heirs = story.drawn().members.filter(it => it.path.size > 1).map(it => it.label())
  expect numbers(heirs.join(" and ")) == heirs
}

type Scrap = Int where 0 <= it <= 11

test "the runs are the whole text" (picks: List<Scrap>) {
  scraps = ["2", "(b)", "(", ")", " ", "-", "/", "D", "“", "”", ",", "राम"]
  text = picks.map(pick => scraps[pick]).join("")
  expect runs(text).map(run => run.text).join("") == text
}
