// The part of a substitution's form that's about those who are already parties.
import widgets/combobox { MultiSelect, Option }
import ../calendar
import ../forms/dates { read_date }
import ../forms/order_form { OrderForm }
import ../forms/representatives { choices, namesakes }
import ../rules/case { Case }
import ../rules/english { capitalized }
import ../rules/heading { lines_on }
import ../rules/number { Number }
import ./party_picker { is_match }

pub view RepresentativeFields(case: Case, edit form: OrderForm) {
  live typed = @form.search
  live date = read_date(@form.date) else calendar.today
  live deceased = @form.subject
  live correcting = @form.original?.at
  live lines = lines_on(case.register, @date)
  live offered = choices(case, @lines, @date, @deceased, @correcting)
  live notices = namesakes(case, @lines, @deceased, @form.rows)

  // The box is empty again after a visit to another kind of order.
  task forget_search { @form.search = "" }

  fn choose(options: [Option]) {
    known = @form.representatives + @offered.map(line => line.number)
    @form.representatives = options.filter_map(
      it => known.first_where(number => case.proceeding.cite(number) == it.value)
    )
  }

  <div role="status">
    if not @notices.is_empty() {
      <p class="alert warning namesakes">
        "{@notices.join(" ")} The same person needs no new number, but a namesake can be saved."
      </p>
    }
  </div>
  <div class="on-record">
    <label for="representatives">"Parties already on record"</label>
    <MultiSelect
      id="representatives"
      placeholder="Type a name, or a number such as D2"
      no_options="No such party can be a representative on that date."
      chosen={@form.representatives.map(number => option(case, number))}
      options={@offered
        .filter(line => is_match(case, line, @typed))
        .map(line => option(case, line.number))}
      on.search={@form.search = value}
      on.change={choose(value)}
    />
    <small>"They keep their own numbers, and get no other."</small>
  </div>
}

fn option(case: Case, number: Number) -> Option {
  Option { value: case.proceeding.cite(number), label: capitalized(case.identify(number)) }
}
