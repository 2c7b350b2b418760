// The heading, beside the orders that made it.
import icons { Icon }
import widgets/menus { Menu, MenuItem }
import ../calendar
import ../forms/case_form { CaseForm }
import ../forms/order_form { OrderForm, can_apply }
import ../output/documents { file_name, heading_paragraphs }
import ../rules/case { Case }
import ../rules/english { dotted }
import ../rules/heading { Line }
import ../rules/memo { memo_on }
import ../rules/order { Kind }
import ../rules/original { Original }
import ./case_dialog { CaseDialog }
import ./order_dialog { OrderDialog, command, order_kinds }
import ./orders { KindIcon, Orders }
import ./output_buttons { OutputButtons }
import ./paper { Paper }
import ./sentence { Sentence }

pub view HeadingScreen(case: Case, loose_ends: List<Text>) {
  var order_form: OrderForm? = none
  var case_form: CaseForm? = none
  live memo = memo_on(case, calendar.as_on)
  live lines = @memo.blocks.flat_map(block => block.entries.map(entry => entry.line))
  live filed_on = case.register.filed_on()

  fn correct(original: Original) {
    if original.order.kind() == :filing {
      @case_form = CaseForm.correcting(case)
    } else {
      @order_form = OrderForm.correcting(original)
    }
  }

  <div class="spread">
    <section aria-labelledby="heading-title">
      <header class="bar">
        <h2 id="heading-title">"Heading"</h2>
        if calendar.as_on >= @filed_on {
          <OutputButtons
            what="heading"
            paragraphs={heading_paragraphs(@memo)}
            file_name={file_name(case.case_number, "heading {dotted(calendar.as_on)}.rtf")}
          />
        }
      </header>
      if calendar.as_on < @filed_on {
        <p class="empty">"There's no heading before the case was filed, on {dotted(@filed_on)}."</p>
      } else {
        <Paper memo={@memo}>
          view buttons(line) {
            <PartyMenu
              case={case}
              line={line}
              kinds={order_kinds.filter(kind => can_apply(kind, line, @lines))}
              on.begin={@order_form = value}
            />
          }
        </Paper>
      }
    </section>
    <section class="screen-only" aria-labelledby="orders-title">
      <header class="bar">
        <h2 id="orders-title">"Orders"</h2>
        <button class="primary" on.click={@order_form = OrderForm { kind: :substitution }}>
          <Icon name={icons.plus}/>"Record an order"
        </button>
      </header>
      if not loose_ends.is_empty() {
        <div class="loose-ends">
          <h3>"Outstanding on {dotted(calendar.as_on)}"</h3>
          for text in loose_ends { <p><Sentence text={text}/></p> }
        </div>
      }
      <Orders case={case} on.correct={correct(value)}/>
    </section>
  </div>
  if @case_form is some(form) {
    <CaseDialog initial={form} on.close={@case_form = none}/>
  }
  if @order_form is some(form) {
    <OrderDialog case={case} initial={form} on.close={@order_form = none}/>
  }
}

// Begins an order about one party, from their line of the heading.
view PartyMenu(case: Case, line: Line, kinds: List<Kind>, on.begin: OrderForm) {
  if not kinds.is_empty() {
    <Menu class="ghost icon small" aria-label="Order about {case.proceeding.cite(line.number)}">
      view label() { <Icon name={icons.ellipsis}/> }
      for kind in kinds {
        <MenuItem on.click={on.begin(OrderForm { kind, subject: line.number })}>
          <KindIcon kind={kind}/>"{command(kind)}…"
        </MenuItem>
      }
    </Menu>
  }
}
