import widgets/dialog
import widgets/toasts
import widgets/tooltips
import ./desk
import ./drafting
import ./forms/case_form { CaseForm }
import ./forms/deletion
import ./rules/register { Register }
import ./views/case_dialog { CaseDialog }
import ./views/case_list { CaseList }
import ./views/draft_screen { Editor }
import ./views/order_dialog { OrderDialog }
import ./views/orders
import ./views/top_bar { TopBar }
import ./views/unsaved_notice { UnsavedNotice }
import ./views/workspace { Workspace }

// The wording is the judge's. Once a case has been added, only typing and Clear change its draft.
claim never uses drafting.set_draft except [
  Editor,
  draft_screen.clear_draft,
  drafting.add_with_draft,
]

// Apart from Undo and Redo, a case is changed only by these, which never free a number.
claim never uses desk.change except [
  case_dialog.store,
  OrderDialog,
  orders.set_cancelled,
  orders.delete,
]

// Undo and Redo never change a case without a message.
claim before desk.put_back(_) { toasts.show called }

// No order is deleted until the typist has said yes.
claim before orders.delete(_) { dialog.confirm returned true }
claim never uses deletion.delete_order except [orders.delete]
claim never uses Register.delete except [deletion.delete_order]

// No second date of death, and no change of name, counts as confirmed until the typist has said yes
// to a question about just that.
claim before desk.commit(_, confirmed) {
  confirmed.dates.is_empty() or any desk.ask(question) returned true {
    question is :dates(asked) and asked.discrepancies == confirmed.dates
  }
}

claim before desk.commit(_, confirmed) {
  confirmed.names.is_empty() or any desk.ask(question) returned true {
    question is :names(asked) and asked.renamings == confirmed.names
  }
}

claim never uses desk.commit except [desk.change]

view Page() {
  var is_starting_case = false

  <main>
    <TopBar on.new={@is_starting_case = true}/>
    if desk.is_damaged {
      <p class="alert danger" role="alert">
        "The cases saved in this browser couldn't be read. You can open a backup from Cases."
      </p>
    }
    if desk.case is some(case) and drafting.checked is some(checked) {
      <Workspace key={desk.open_id} case={case} checked={checked}/>
    } else {
      <section class="card stack no-case">
        <h2>"No case is open"</h2>
        <CaseList on.new={@is_starting_case = true}/>
      </section>
    }
    if @is_starting_case {
      <CaseDialog initial={CaseForm {}} on.close={@is_starting_case = false}/>
    }
    <dialog.ConfirmDialog/>
    <toasts.ToastList/>
    <tooltips.Tooltips/>
  </main>
  <UnsavedNotice/>
}
