// A numbered line of fields for each person.
import icons { Icon }
import ../forms/people { Row, labels, unused_id }
import ../rules/english { capitalized }
import ../rules/memo { protector }
import ../rules/number { Number, Side }

// `noun` is what one of these people is called, and `next` is the first number that's free.
pub view PeopleFields(edit rows: List<Row>, noun: Str, side: Side, next: Number?) {
  var newest: Int? = none
  live numbers = labels(@rows, next)

  fn add_row() {
    id = unused_id(@rows)
    @rows.push(Row { id })
    @newest = id
  }

  <div class="people" tabindex="-1">
    for at, row in @rows {
      label = @numbers.get(at) else ""
      who = "{noun} {if label.is_empty() { "on line {at + 1}" } else { label }}"
      <div class="person" role="group" aria-label={capitalized(who)}>
        <span class="label">{label}</span>
        <input
          aria-label="Name of {who}"
          placeholder="Name"
          autofocus={row.id == @newest}
          value={edit @rows[at].name}
        />
        <input
          class="particulars"
          aria-label="Particulars of {who}"
          placeholder="Parentage, age and address"
          value={edit @rows[at].particulars}
        />
        <label class="minor">
          <input
            type="checkbox"
            aria-label="{capitalized(who)} is a minor"
            checked={edit @rows[at].is_minor}
          />
          "Minor"
        </label>
        if row.number is none and @rows.size > 1 {
          <button
            type="button"
            class="ghost icon"
            aria-label="Remove {who}"
            on.click={@rows.retain(it => it.id != row.id)}
          >
            <Icon name={icons.x}/>
          </button>
        }
        if row.is_minor {
          <input
            class="guardian"
            aria-label="{capitalized(protector(side))} of {who}"
            placeholder="{capitalized(protector(side))}, if already named"
            value={edit @rows[at].guardian}
          />
        }
      </div>
    }
    <button type="button" class="ghost small" on.click={add_row()}>
      <Icon name={icons.plus}/>"Another {noun}"
    </button>
  </div>
}
