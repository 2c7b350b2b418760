// How a question is put to the typist. `yes` is the label of the button that confirms.
pub data Wording { title: Text, detail: Text, yes: Text }
