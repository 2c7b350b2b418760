// The questions that stand between a change and saving it. Each is asked by itself.
import ../rules/case { Case }
import ./case_form { has_fixed_numbers }
import ./death_dates { DatesQuestion, Discrepancy, are_accepted, dates_question }
import ./renaming { NamesQuestion, Renaming, keeps_names, names_question }
import ./wording { Wording }

pub type Question = dates(DatesQuestion) | names(NamesQuestion)

// What the typist has said yes to, while saving one change.
pub data Confirmed { dates: List<Discrepancy> = [], names: List<Renaming> = [] }

// Puts the amended case in the place of the other, or fails with the next question to ask.
pub fn amend(edit case: Case, amended: Case, confirmed: Confirmed) {
  // A second date of death needs a yes. So does another name beside a number, once the case has had
  // an order. Nothing else is stopped.
  claim succeeds
    == (are_accepted((old case).register.orders, amended.register.orders, confirmed.dates)
      and (not has_fixed_numbers(old case) or keeps_names(old case, amended, confirmed.names)))
  claim if fails { identical(case, old case) } else { case == amended }

  if dates_question(case, amended, confirmed.dates) is some(it) { fail Question.dates(it) }
  if names_question(case, amended, confirmed.names) is some(it) { fail Question.names(it) }
  case = amended
}

pub fn Question.wording(self) -> Wording {
  match self {
    :dates(question) => question.wording()
    :names(question) => question.wording()
  }
}
