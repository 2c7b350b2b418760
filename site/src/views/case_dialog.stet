// The form for a new case, or for correcting one's filing.
import ../calendar
import ../desk
import ../drafting
import ../forms/case_form { CaseForm, has_fixed_numbers }
import ../forms/people { Row }
import ../rules/case { Proceeding }
import ../rules/english { capitalized }
import ../rules/number { Side }
import ./date_field { DateField }
import ./form_dialog { FormDialog }
import ./people_fields { PeopleFields }

pub view CaseDialog(initial: CaseForm, on.close) {
  var form = initial
  var problem: Text? = none
  var refused_paste: Text? = none

  action save() {
    skip if running

    @problem = none
    @refused_paste = none
    is_done = await store(@form) catch refused {
      @problem = refused.text
      return
    }

    if is_done { await on.close() }
  }

  <FormDialog
    title={if initial.original is none { "New case" } else { "Correct the filing" }}
    accept="Save case"
    problem={if @refused_paste is none { @problem } else { @refused_paste }}
    is_changed={@form != initial}
    on.save={save()}
    on.close={on.close()}
  >
    <label>
      "Court"
      <input autofocus placeholder="In the Court of the Civil Judge, …" value={edit @form.court}/>
    </label>
    <div class="pair three">
      <label>
        "Case number" <input placeholder="O.S. No. 12 of 2004" value={edit @form.case_number}/>
      </label>
      <label>
        "Kind of case"
        <select value={edit @form.proceeding}>
          for choice in Proceeding.all { <option value={choice.name}>{choice.label}</option> }
        </select>
      </label>
      <DateField label="Date of filing" text={edit @form.filed_on}/>
    </div>
    <SideFields
      form={@form}
      side={:first}
      rows={edit @form.first}
      on.check_paste={@refused_paste = value}
    />
    <SideFields
      form={@form}
      side={:second}
      rows={edit @form.second}
      on.check_paste={@refused_paste = value}
    />
    <p class="muted">
      if initial.original is some(case) and has_fixed_numbers(case) {
        "An order has been recorded in this case, so its numbers are fixed. Anyone who was left out takes the next one that's free."
      } else {
        "Enter the parties as they were on the day of filing. Their numbers are fixed once you record an order."
      }
    </p>
  </FormDialog>
}

fn store(form: CaseForm) -> Bool {
  today = calendar.today
  if form.original is not none {
    return await desk.change(case => form.save(edit case, today))
  }

  drafting.add_with_draft(form.read(today), "")
  true
}

view SideFields(form: CaseForm, side: Side, edit rows: List<Row>, on.check_paste: Text?) {
  title = form.proceeding.title(side)

  <fieldset>
    <legend>"{capitalized(title)}s"</legend>
    <PeopleFields
      rows={edit @rows}
      noun={title}
      side={side}
      next={form.next_number(side)}
      kind={:originals}
      on.check_paste={on.check_paste(value)}
    />
  </fieldset>
}
