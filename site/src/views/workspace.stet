// The open case: its date, and a tab for each thing to do with it.
import widgets/tabs { Panel, Tabs }
import ../review/review { Review }
import ../rules/case { Case }
import ./date_bar { DateBar }
import ./draft_screen { DraftScreen }
import ./heading_screen { HeadingScreen }
import ./lifelines_screen { LifelinesScreen }

table Screen | label: Str {
  heading    | "Heading and orders"
  draft      | "Check a draft"
  lifelines  | "Lifelines"
}

pub view Workspace(case: Case, checked: Review) {
  var screen = Screen.heading
  live flagged = checked.count(:flagged)

  <DateBar register={case.register}/>
  <Tabs
    id="screens"
    class="screen-only"
    aria-label="Screens"
    items={Screen.all}
    selected={@screen}
    on.select={@screen = value}
  >
    view label(item) {
      {item.label}
      if item == :draft and @flagged > 0 {
        <span class="badge danger" aria-hidden="true">{@flagged}</span>
      }
    }
  </Tabs>
  <Panel id="screens">
    match @screen {
      :heading => <HeadingScreen case={case}/>
      :draft => <DraftScreen case={case} checked={checked}/>
      :lifelines => <LifelinesScreen case={case}/>
    }
  </Panel>
}
