// The cases that this browser keeps.
import icons { Icon }
import uploads { FileButton }
import widgets/dialog
import ../backup { download_backup, open_backup }
import ../desk
import ../drafting
import ../rules/case { Case }
import ../rules/example { example_case, example_draft }

pub view CaseList(on.open, on.new) {
  action restore(file: File) {
    queue if running

    if await open_backup(file) { await on.open() }
  }

  <div class="stack">
    if desk.cases.is_empty() { <p class="empty">"There are no cases in this browser."</p> }
    <ul class="list" tabindex="-1" aria-label="Cases">
      for id, case in desk.cases key id { <CaseRow id={id} case={case} on.open={on.open()}/> }
    </ul>
    <p class="muted">
      "Cases are kept only in this browser, so download a backup of any that matter."
    </p>
    <div class="row">
      <button class="primary" on.click={on.new()}>
        <Icon name={icons.plus}/>"Start a new case"
      </button>
      <FileButton
        accept=".json,application/json"
        multiple={false}
        on.files={if value.first() is some(file) { restore(file) }}
      >
        <Icon name={icons.upload}/>"Open a backup"
      </FileButton>
      <button
        class="ghost"
        on.click={
          drafting.add_with_draft(example_case(), example_draft)
          on.open()
        }
      >
        "Add the example"
      </button>
    </div>
  </div>
}

view CaseRow(id: Int, case: Case, on.open) {
  <li>
    <button
      class="plain choice"
      aria-label="Open {case.case_number}"
      on.click={
        desk.open(id)
        on.open()
      }
    >
      <b>
        {case.case_number} if id == desk.open_id { " " <span class="badge success">"Open"</span> }
      </b>
      <small>
        "{case.short_title()} · {(case.register.orders.size - 1).with_noun("order", "orders")}"
      </small>
    </button>
    <button
      class="ghost icon"
      aria-label="Back up {case.case_number}"
      data-tip="Download a backup"
      on.click={download_backup(id, case)}
    >
      <Icon name={icons.download}/>
    </button>
    <button
      class="ghost icon"
      aria-label="Delete {case.case_number}"
      data-tip="Delete"
      on.click={await delete(id, case)}
    >
      <Icon name={icons.trash}/>
    </button>
  </li>
}

fn delete(id: Int, case: Case) {
  detail = "Its parties, orders and draft will be erased from this browser. This can't be undone."
  if await dialog.confirm(
    "Delete {case.case_number}?",
    detail: detail,
    accept: "Delete",
    is_destructive: true,
  ) {
    drafting.remove_with_case(id)
  }
}
