// A passage of a draft that refers to parties.
import ./number { Number, Span }

pub type Form =
  | numbered     // "defendants 2 to 5"
  | named        // "Ramrao Patil"
  | general      // "the defendants", which takes in the whole side
  | unreadable   // "defendant No. __", which could be anyone on that side
  | other_title  // "respondent 2", in a case that has no respondents

// `start` and `end` count bytes of the draft. One that `has_others` ends in "and others" or the
// like, so its spans have everyone who might be meant.
pub data Reference {
  start: Size,
  end: Size,
  form: Form,
  spans: List<Span>,
  has_others: Bool = false,
}

pub fn Reference.includes(self, number: Number) -> Bool {
  claim result == any span in @spans { span.includes(number) }

  @spans.any(span => span.includes(number))
}
