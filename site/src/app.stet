import widgets/tooltips
import ./calendar
import ./rules/example { example_case }
import ./rules/memo { memo_on }
import ./views/date_bar { DateBar }
import ./views/paper { Paper }

view Page() {
  var case = example_case()

  <main>
    <h1>"Amended List of Parties"</h1>
    <DateBar register={@case.register}/>
    <Paper memo={memo_on(@case, calendar.as_on)}/>
    <tooltips.Tooltips/>
  </main>
}
