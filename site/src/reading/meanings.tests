// Shows just how a draft is read, for a test that needn't know who's gone.
import ../rules/case { Case }
import ../rules/fixtures { plain_case }
import ../rules/number { Number }
import ./references { references_in }

// What each reference is taken to mean, as in "P1; D2..D5" or "general".
pub fn meaning(draft: Str, case: Case = plain_case()) -> Text {
  references_in(draft, case)
    .map(reference => {
      if reference.form is not :numbered | :named { return "{reference.form.name}" }
      reference.spans
        .map(it => if it.from == it.to { tag(it.from) } else { "{tag(it.from)}..{tag(it.to)}" })
        .join(" ")
    })
    .join("; ")
}

fn tag(number: Number) -> Text {
  "{if number.side == :first { "P" } else { "D" }}{number.label()}"
}
