// The open case: its date, and a tab for each thing to do with it.
import widgets/tabs { Panel, Tabs }
import ../review/review { Review }
import ../rules/case { Case }
import ../rules/example { example_case }
import ./date_bar { DateBar }
import ./draft_screen { DraftScreen }
import ./heading_screen { HeadingScreen }
import ./lifelines_screen { LifelinesScreen }

table Screen | label: Str {
  heading    | "Heading and orders"
  draft      | "Check a draft"
  lifelines  | "Lifelines"
}

pub view Workspace(case: Case, checked: Review) {
  var screen = Screen.heading
  live is_example = case == example_case()
  live flagged = checked.count(:flagged)

  <p class="case screen-only">
    <b>{case.case_number}</b>
    if @is_example {
      <span class="badge">"Example"</span>
      <span>
        "This suit is made up. Drag the timeline to watch its heading change, or check its draft."
      </span>
    } else {
      <span>{case.short_title()}</span>
    }
  </p>
  <DateBar register={case.register}/>
  <Tabs
    id="screens"
    class="screen-only"
    aria-label="Screens"
    items={Screen.all}
    selected={@screen}
    on.select={@screen = value}
  >
    view label(item) {
      {item.label}
      if item == :draft and @flagged > 0 {
        <span class="badge danger" aria-hidden="true">{@flagged}</span>
      }
    }
  </Tabs>
  <Panel id="screens">
    match @screen {
      :heading => <HeadingScreen case={case} loose_ends={checked.loose_ends}/>
      :draft => <DraftScreen case={case} checked={checked}/>
      :lifelines => <LifelinesScreen case={case}/>
    }
  </Panel>
}
