// The form for a new order, or for correcting one.
import widgets/toasts
import ../calendar
import ../desk
import ../forms/dates { read_date }
import ../forms/order_form { OrderForm }
import ../rules/case { Case }
import ../rules/english { capitalized, dotted }
import ../rules/memo { ground_label }
import ../rules/number { Side }
import ../rules/order { Ground, Kind }
import ./date_field { DateField }
import ./form_dialog { FormDialog, Refusals }
import ./orders { KindIcon }
import ./party_picker { PartyPicker }
import ./people_fields { PeopleFields }
import ./representative_fields { RepresentativeFields }

pub const order_kinds: List<Kind> = [
  :substitution, :death, :addition, :striking_out, :guardianship, :majority, :closing,
]

pub table command(kind: Kind) -> Str {
  :filing       => "File the case"
  :addition     => "Add a party"
  :substitution => "Substitute heirs"
  :death        => "Record a death"
  :striking_out => "Strike out"
  :guardianship => "Appoint a guardian"
  :majority     => "Declare major"
  :closing      => "Close without heirs"
}

pub view OrderDialog(case: Case, initial: OrderForm, on.close) {
  var form = initial
  var refusals = Refusals {}
  live is_new = initial.original is none

  // Another party or kind of order has other numbers.
  task forget_refused_paste {
    restart on @form.kind, @form.subject

    @refusals.of_paste = none
  }

  action save() {
    skip if running

    (filled, today) = (@form, calendar.today)
    is_done = await desk.change(it => filled.save(edit it, today)) catch refused {
      @refusals.of_saving = refused.text
      return
    }

    if not is_done { return }

    // Otherwise the heading on the screen wouldn't have the order that was just saved.
    date = read_date(filled.date) else today
    if date > calendar.as_on { calendar.go_to_today() }
    if not desk.is_unsaved {
      toasts.show("Saved the order dated {dotted(date)}.", kind: :success)
    }

    await on.close()
  }

  <FormDialog
    title={if @is_new { "Record an order" } else { "Correct an order" }}
    accept="Save order"
    refusals={edit @refusals}
    is_changed={OrderForm { ..@form, kind: initial.kind } != initial}
    on.save={save()}
    on.close={on.close()}
  >
    if @is_new {
      <KindChoice kind={edit @form.kind} on.choose={@refusals.of_saving = none}/>
    }
    <div class="pair">
      <DateField label="Date of the order" autofocus text={edit @form.date}/>
      <label>"Note (optional)" <input placeholder="I.A. No. 12" value={edit @form.note}/></label>
    </div>
    <Details case={case} form={edit @form} refused_paste={edit @refusals.of_paste}/>
  </FormDialog>
}

view KindChoice(edit kind: Kind, on.choose) {
  <fieldset class="kinds">
    <legend class="sr-only">"What the order does"</legend>
    for choice in order_kinds {
      <label>
        <input
          type="radio"
          name="kind"
          checked={@kind == choice}
          on.change={
            @kind = choice
            on.choose()
          }
        />
        <KindIcon kind={choice}/>
        {command(choice)}
      </label>
    }
  </fieldset>
}

// Neither is chosen at first, since they differ in law.
view GroundChoice(edit ground: Ground?) {
  <fieldset>
    <legend>"Ground"</legend>
    for choice in Ground.all {
      <label>
        <input type="radio" name="ground" checked={@ground == choice} on.change={@ground = choice}/>
        {ground_label(choice)}
      </label>
    }
  </fieldset>
}

// The fields that depend on the kind of order.
view Details(case: Case, edit form: OrderForm, edit refused_paste: Text?) {
  live side = if @form.kind == :addition { @form.side } else { @form.subject?.side else :second }

  <div class="pair">
    if @form.kind == :addition {
      <label>
        "Added as"
        <select disabled={@form.original is not none} value={edit @form.side}>
          for choice in Side.all {
            <option value={choice.name}>{capitalized(case.proceeding.title(choice))}</option>
          }
        </select>
      </label>
    } else if @form.original is not none and @form.subject is some(subject) {
      <label>"Party" <input disabled value={capitalized(case.identify(subject))}/></label>
    } else {
      <PartyPicker
        case={case}
        lines={@form.candidates(case, calendar.today)}
        chosen={edit @form.subject}
      />
    }
    if @form.kind.records_death() {
      <DateField label="Date of death (optional)" text={edit @form.died_on}/>
    }
    if @form.kind == :guardianship {
      <label>"Guardian's name" <input value={edit @form.guardian}/></label>
    }
  </div>
  if @form.kind == :closing { <GroundChoice ground={edit @form.ground}/> }
  if @form.kind.brings_parties() {
    <fieldset>
      <legend>
        if @form.kind == :addition { "Who is added" } else { "Legal representatives" }
      </legend>
      <PeopleFields
        rows={edit @form.rows}
        noun={if @form.kind == :addition { case.proceeding.title(@side) } else { "heir" }}
        side={@side}
        next={@form.next_number(case)}
        kind={if @form.kind == :addition { :additions } else { :heirs(case.proceeding) }}
        refused_paste={edit @refused_paste}
      />
      if @form.kind == :substitution { <RepresentativeFields case={case} form={edit @form}/> }
    </fieldset>
  }
}
