import widgets/dialog
import widgets/toasts
import widgets/tooltips
import ./desk
import ./views/date_bar { DateBar }
import ./views/heading_screen { HeadingScreen }

view Page() {
  <main>
    <h1>"Amended List of Parties"</h1>
    <DateBar register={desk.case.register}/>
    <HeadingScreen case={desk.case}/>
    <dialog.ConfirmDialog/>
    <toasts.ToastList/>
    <tooltips.Tooltips/>
  </main>
}
