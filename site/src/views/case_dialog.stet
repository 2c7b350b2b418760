// The form for a new case, or for correcting one's filing.
import ../calendar
import ../desk
import ../drafting
import ../forms/case_form { CaseForm, has_fixed_numbers }
import ../forms/people { Row }
import ../rules/case { Proceeding }
import ../rules/english { capitalized }
import ../rules/number { Side }
import ./date_field { DateField }
import ./form_dialog { FormDialog, Refusals }
import ./people_fields { PeopleFields }

pub view CaseDialog(initial: CaseForm, on.close) {
  var form = initial
  var refusals = Refusals {}

  action save() {
    skip if running

    is_done = await store(@form) catch refused {
      @refusals.of_saving = refused.text
      return
    }

    if is_done { await on.close() }
  }

  <FormDialog
    title={if initial.original is none { "New case" } else { "Correct the filing" }}
    accept="Save case"
    refusals={edit @refusals}
    is_changed={@form != initial}
    on.save={save()}
    on.close={on.close()}
  >
    <label>
      "Court"
      <input autofocus placeholder="In the Court of the Civil Judge, …" value={edit @form.court}/>
    </label>
    <div class="pair three">
      <label>
        "Case number" <input placeholder="O.S. No. 12 of 2004" value={edit @form.case_number}/>
      </label>
      <label>
        "Kind of case"
        <select value={edit @form.proceeding}>
          for choice in Proceeding.all { <option value={choice.name}>{choice.label}</option> }
        </select>
      </label>
      <DateField label="Date of filing" text={edit @form.filed_on}/>
    </div>
    <SideFields
      form={@form}
      side={:first}
      rows={edit @form.first}
      refused_paste={edit @refusals.of_paste}
    />
    <SideFields
      form={@form}
      side={:second}
      rows={edit @form.second}
      refused_paste={edit @refusals.of_paste}
    />
    <p class="muted">
      if initial.original is some(case) and has_fixed_numbers(case) {
        "An order has been recorded in this case, so its numbers are fixed. Anyone who was left out takes the next one that's free."
      } else {
        "Enter the parties as they were on the day of filing. Their numbers are fixed once you record an order."
      }
    </p>
  </FormDialog>
}

fn store(form: CaseForm) -> Bool {
  today = calendar.today
  if form.original is not none {
    return await desk.change(case => form.save(edit case, today))
  }

  drafting.add_with_draft(form.read(today), "")
  true
}

view SideFields(form: CaseForm, side: Side, edit rows: List<Row>, edit refused_paste: Text?) {
  title = form.proceeding.title(side)

  <fieldset>
    <legend>"{capitalized(title)}s"</legend>
    <PeopleFields
      rows={edit @rows}
      noun={title}
      side={side}
      next={form.next_number(side)}
      kind={:originals}
      refused_paste={edit @refused_paste}
    />
  </fieldset>
}
