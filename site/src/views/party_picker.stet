// Picks a party by typing part of their name or number.
import text_search
import widgets/combobox { Combobox }
import ../rules/case { Case }
import ../rules/english { capitalized }
import ../rules/heading { Line }
import ../rules/number { Number }

pub view PartyPicker(case: Case, lines: List<Line>, edit chosen: Number?) {
  var typed = ""
  live text = @chosen.map(number => capitalized(case.identify(number))) else @typed
  live options = lines
    .filter(line => @chosen is not none or is_match(case, line, @typed))
    .map(line => line.number)

  <label>
    "Party"
    <Combobox
      mode={:auto_highlight}
      placeholder="Type a name, or a number such as D2"
      no_options="No such party can have this order on that date."
      text={@text}
      options={@options}
      on.input={(@typed, @chosen) = (value, none)}
      on.pick={@chosen = value}
    >
      view row(number) { {capitalized(case.identify(number))} }
    </Combobox>
  </label>
}

pub fn is_match(case: Case, line: Line, typed: Str) -> Bool {
  short_form = "{case.proceeding.title(line.number.side)[..1]}{line.number.label()}"
  words = "{short_form} {case.identify(line.number)}"
  typed.words().all(word => text_search.contains(words, word))
}
