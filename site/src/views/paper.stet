// The heading, as it would be typed.
import ../rules/heading { Line }
import ../rules/memo { Entry, Memo }
import ./sentence { Sentence }

// `buttons` is drawn at the end of each party's line, and isn't printed.
pub view Paper(memo: Memo, buttons: view(Line)) {
  <article class="paper" aria-label="Heading">
    <header>
      <p class="court">{memo.court}</p>
      <p>{memo.case_number}</p>
      <h2>{memo.title}</h2>
      <p class="as-on">{memo.as_on}</p>
    </header>
    for block in memo.blocks key block.side {
      if block.side == :second { <p class="versus">"Versus"</p> }
      <ol class="side-{block.side.name}" aria-label={block.title}>
        for entry in block.entries key entry.line.number {
          <Party entry={entry}>buttons(entry.line)</Party>
        }
      </ol>
      <p class="title">"… {block.title}"</p>
    }
  </article>
}

view Party(entry: Entry, children: view()) {
  line = entry.line

  <li
    data-standing={line.standing().name}
    style.margin-inline-start="{line.number.branch.size * 24}px"
  >
    <span class="label">"{line.number.label()}."</span>
    <div>
      <p class="who">
        <b>{line.person.name}</b>
        if not entry.description.is_empty() { ", {entry.description}" }
      </p>
      for i, remark in entry.remarks key i { <p class="remark"><Sentence text={remark}/></p> }
    </div>
    <span class="buttons screen-only">children()</span>
  </li>
}
