import widgets/dialog
import widgets/toasts
import widgets/tooltips
import ./desk
import ./views/date_bar { DateBar }
import ./views/heading_screen { HeadingScreen }
import ./views/top_bar { TopBar }

view Page() {
  <main>
    <TopBar/>
    <DateBar register={desk.case.register}/>
    <HeadingScreen case={desk.case}/>
    <dialog.ConfirmDialog/>
    <toasts.ToastList/>
    <tooltips.Tooltips/>
  </main>
}
