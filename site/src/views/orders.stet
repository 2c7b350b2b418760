// The case's orders, from the filing down.
import icons { Icon }
import ../calendar
import ../rules/case { Case }
import ../rules/docket { Item, caption, docket }
import ../rules/english { dotted }
import ../rules/order { Kind }

pub view Orders(case: Case) {
  live items = docket(case)
  live first_later = @items.first_where(item => item.order.date > calendar.as_on)?.at

  <ol class="orders" aria-label="Orders">
    for item in @items {
      if item.at == @first_later {
        <li class="divider">"After {dotted(calendar.as_on)}, so not in this heading"</li>
      }
      <OrderRow item={item}/>
    }
  </ol>
}

view OrderRow(item: Item) {
  order = item.order

  <li
    class="order"
    class.later={order.date > calendar.as_on}
    class.cancelled={order.is_cancelled}
    data-kind={order.kind().name}
  >
    <span class="symbol"><KindIcon kind={order.kind()}/></span>
    <div class="words">
      <p class="caption">
        <b>{caption(order.kind())}</b>
        <button
          class="link"
          aria-label="Heading as on {dotted(order.date)}"
          on.click={calendar.go_to(order.date)}
        >
          {dotted(order.date)}
        </button>
        if order.is_cancelled { <span class="badge">"Cancelled"</span> }
      </p>
      <p class="summary">{item.summary}</p>
      if not order.note.is_empty() { <p class="note">{order.note}</p> }
    </div>
  </li>
}

pub view KindIcon(kind: Kind) {
  match kind {
    :filing => <Icon name={icons.file_text}/>
    :addition => <Icon name={icons.user_plus}/>
    :substitution => <Icon name={icons.git_fork}/>
    :death => <Icon name={icons.flower}/>
    :striking_out => <Icon name={icons.strikethrough}/>
    :guardianship => <Icon name={icons.shield}/>
    :majority => <Icon name={icons.user_check}/>
  }
}
