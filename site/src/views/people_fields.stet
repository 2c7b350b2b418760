// A numbered line of fields for each person.
import icons { Icon }
import ../forms/pasting { ListKind, Paste, after_paste }
import ../forms/people { Row, labels, unused_id }
import ../rules/english { capitalized }
import ../rules/memo { protector }
import ../rules/number { Number, Side }

// `noun` is what one of these people is called, and `next` is the first number that's free.
// `refused_paste` is set to why the latest paste was refused, or to none if it wasn't.
pub view PeopleFields(
  edit rows: List<Row>,
  noun: Str,
  side: Side,
  next: Number?,
  kind: ListKind,
  edit refused_paste: Text?,
) {
  var newest: Int? = none
  live numbers = labels(@rows, next)

  fn insert_row(at: Size) {
    id = unused_id(@rows)
    @rows.insert(at, Row { id })
    @newest = id
  }

  fn paste(at: Size, event: TextEvent, is_in_name: Bool) {
    event.stop_propagation()
    pasted = Paste { text: event.text, at, is_in_name, selection: event.selection }
    filled = after_paste(@rows, pasted, kind, next) catch refused {
      event.prevent_default()
      @refused_paste = refused.text
      return
    }

    @refused_paste = none
    @rows = filled else return
    event.prevent_default()
  }

  <div class="people" tabindex="-1">
    for at, row in @rows {
      label = @numbers.get(at) else ""
      who = "{noun} {if label.is_empty() { "on line {at + 1}" } else { label }}"
      <div
        class="person"
        role="group"
        aria-label={capitalized(who)}
        on.paste={paste(at, event, false)}
      >
        <span class="label">{label}</span>
        <PersonFields
          row={edit @rows[at]}
          who={who}
          side={side}
          is_newest={row.id == @newest}
          on.paste_name={paste(at, value, true)}
        />
        if row.number is none and @rows.size > 1 {
          <span class="tools">
            <button
              type="button"
              class="ghost icon"
              aria-label="Insert a line above {who}"
              data-tip="Insert a line above"
              on.click={insert_row(at)}
            >
              <Icon name={icons.between_horizontal_start}/>
            </button>
            <button
              type="button"
              class="ghost icon"
              aria-label="Remove {who}"
              data-tip="Remove"
              on.click={@rows.retain(it => it.id != row.id)}
            >
              <Icon name={icons.x}/>
            </button>
          </span>
        }
      </div>
    }
    <button type="button" class="ghost small" on.click={insert_row(@rows.size)}>
      <Icon name={icons.plus}/>"Another {noun}"
    </button>
  </div>
}

view PersonFields(edit row: Row, who: Str, side: Side, is_newest: Bool, on.paste_name: TextEvent) {
  <input
    aria-label="Name of {who}"
    placeholder="Name, or paste a whole list"
    autofocus={is_newest}
    value={edit @row.name}
    on.paste={on.paste_name(event)}
  />
  <input
    class="particulars"
    aria-label="Particulars of {who}"
    placeholder="Parentage, age and address"
    value={edit @row.particulars}
  />
  <label class="minor">
    <input type="checkbox" aria-label="{capitalized(who)} is a minor" checked={edit @row.is_minor}/>
    "Minor"
  </label>
  if @row.is_minor {
    role = capitalized(protector(side))
    <input
      class="guardian"
      aria-label="{role} of {who}"
      placeholder="{role}, if already named"
      value={edit @row.guardian}
    />
  }
}
