// The cases that this browser keeps.
import icons { Icon }
import widgets/dialog
import ../desk
import ../drafting
import ../rules/case { Case }

pub view CaseList(on.open, on.new) {
  <div class="stack">
    if desk.cases.is_empty() { <p class="empty">"There are no cases in this browser."</p> }
    <ul class="list" tabindex="-1" aria-label="Cases">
      for id, case in desk.cases key id { <CaseRow id={id} case={case} on.open={on.open()}/> }
    </ul>
    <div class="row">
      <button class="primary" on.click={on.new()}>
        <Icon name={icons.plus}/>"Start a new case"
      </button>
      <button
        class="ghost"
        on.click={
          drafting.add_example()
          on.open()
        }
      >
        "Add the example"
      </button>
    </div>
  </div>
}

view CaseRow(id: Int, case: Case, on.open) {
  <li>
    <button
      class="plain choice"
      aria-label="Open {case.case_number}"
      on.click={
        desk.open(id)
        on.open()
      }
    >
      <b>
        {case.case_number} if id == desk.open_id { " " <span class="badge success">"Open"</span> }
      </b>
      <small>
        "{case.short_title()} · {(case.register.orders.size - 1).with_noun("order", "orders")}"
      </small>
    </button>
    <button
      class="ghost icon"
      aria-label="Delete {case.case_number}"
      data-tip="Delete"
      on.click={await delete(id, case)}
    >
      <Icon name={icons.trash}/>
    </button>
  </li>
}

fn delete(id: Int, case: Case) {
  detail = "Its parties, orders and draft will be erased from this browser. This can't be undone."
  if await dialog.confirm(
    "Delete {case.case_number}?",
    detail: detail,
    accept: "Delete",
    is_destructive: true,
  ) {
    drafting.remove_with_case(id)
  }
}
