// The case's orders, from the filing down.
import icons { Icon }
import widgets/dialog
import widgets/menus { Menu, MenuItem }
import widgets/toasts
import ../calendar
import ../desk
import ../forms/deletion { delete_order, deletion_warning }
import ../forms/revision { revise }
import ../rules/case { Case }
import ../rules/docket { Item, caption, docket }
import ../rules/english { dotted }
import ../rules/order { Kind, Order }
import ../rules/original { Original }

pub view Orders(case: Case, on.correct: Original) {
  live items = docket(case)
  live first_later = @items.find_where(item => item.original.order.date > calendar.as_on)

  <ol class="orders" tabindex="-1" aria-label="Orders">
    // A deletion moves orders up, and an open menu mustn't pass from one order to another.
    for index, item in @items key (case.register.deletions.size, item.original.at) {
      if index == @first_later {
        <li class="divider">"After {dotted(calendar.as_on)}, so not in this heading"</li>
      }
      <OrderRow item={item} on.correct={on.correct(value)}/>
    }
  </ol>
}

view OrderRow(item: Item, on.correct: Original) {
  order = item.original.order

  <li
    class="order"
    class.later={order.date > calendar.as_on}
    class.cancelled={order.is_cancelled}
    data-kind={order.kind().name}
  >
    <span class="symbol"><KindIcon kind={order.kind()}/></span>
    <div class="words">
      <p class="caption">
        <b>{caption(order.kind())}</b>
        <button
          class="link"
          aria-label="Heading as on {dotted(order.date)}"
          on.click={calendar.go_to(order.date)}
        >
          {dotted(order.date)}
        </button>
        if order.is_cancelled { <span class="badge">"Cancelled"</span> }
      </p>
      <p class="summary">{item.summary}</p>
      if not order.note.is_empty() { <p class="note">{order.note}</p> }
    </div>
    <OrderMenu item={item} on.correct={on.correct(value)}/>
  </li>
}

view OrderMenu(item: Item, on.correct: Original) {
  (original, order) = (item.original, item.original.order)

  <Menu class="ghost icon" aria-label="Change: {caption(order.kind())}, {dotted(order.date)}">
    view label() { <Icon name={icons.ellipsis}/> }
    <MenuItem on.click={on.correct(original)}><Icon name={icons.pencil}/>"Correct…"</MenuItem>
    if order.is_cancelled {
      <MenuItem on.click={await set_cancelled(original, false)}>
        <Icon name={icons.rotate_ccw}/>"Restore"
      </MenuItem>
      <MenuItem on.click={await ask_to_delete(item)}>
        <Icon name={icons.trash}/>"Delete…"
      </MenuItem>
    } else if order.kind() != :filing {
      <MenuItem on.click={await set_cancelled(original, true)}>
        <Icon name={icons.ban}/>"Cancel this order"
      </MenuItem>
    }
  </Menu>
}

fn set_cancelled(original: Original, is_cancelled: Bool) {
  _ = await desk.change(
    case => revise(edit case, original, Order { ..original.order, is_cancelled }, [])
  ) catch refused {
    toasts.show(refused.text, kind: :error, duration: 12s)
    return
  }

  if is_cancelled and not original.order.newcomers.is_empty() and not desk.is_unsaved {
    toasts.show("Cancelled. The numbers that it gave won't be given to anyone else.")
  }
}

fn ask_to_delete(item: Item) {
  is_sure = await dialog.confirm(
    "Delete this cancelled order?",
    detail: deletion_warning(item),
    accept: "Delete",
    decline: "Keep it",
    is_destructive: true,
  )
  if is_sure { await delete(item.original) }
}

fn delete(original: Original) {
  _ = await desk.change(case => delete_order(edit case, original)) catch refused {
    toasts.show(refused.text, kind: :error, duration: 12s)
  }
}

pub view KindIcon(kind: Kind) {
  match kind {
    :filing => <Icon name={icons.file_text}/>
    :addition => <Icon name={icons.user_plus}/>
    :substitution => <Icon name={icons.git_fork}/>
    :death => <Icon name={icons.user_x}/>
    :striking_out => <Icon name={icons.strikethrough}/>
    :guardianship => <Icon name={icons.shield}/>
    :majority => <Icon name={icons.user_check}/>
    :closing => <Icon name={icons.circle_slash}/>
  }
}
