// The heading, beside the orders that made it.
import ../calendar
import ../rules/case { Case }
import ../rules/english { dotted }
import ../rules/memo { memo_on }
import ./orders { Orders }
import ./paper { Paper }

pub view HeadingScreen(case: Case) {
  live memo = memo_on(case, calendar.as_on)
  live filed_on = case.register.filed_on()

  <div class="spread">
    <section aria-labelledby="heading-title">
      <header class="bar"><h2 id="heading-title">"Heading"</h2></header>
      if calendar.as_on < @filed_on {
        <p class="empty">"There's no heading before the case was filed, on {dotted(@filed_on)}."</p>
      } else {
        <Paper memo={@memo}/>
      }
    </section>
    <section class="screen-only" aria-labelledby="orders-title">
      <header class="bar"><h2 id="orders-title">"Orders"</h2></header>
      <Orders case={case}/>
    </section>
  </div>
}
