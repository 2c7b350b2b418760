import widgets/tooltips
import ./rules/example { example_case }
import ./views/date_bar { DateBar }
import ./views/heading_screen { HeadingScreen }

view Page() {
  var case = example_case()

  <main>
    <h1>"Amended List of Parties"</h1>
    <DateBar register={@case.register}/>
    <HeadingScreen case={@case}/>
    <tooltips.Tooltips/>
  </main>
}
