// A draft order, beside the references in it that need attention.
import icons { Icon }
import widgets/toasts
import ../desk
import ../drafting
import ../review/review { Piece, Point, Review }
import ../rules/case { Case }
import ./note_dialog { NoteDialog }
import ./point_card { PointCard }

pub view DraftScreen(case: Case, checked: Review) {
  var shows_note = false

  <div class="spread even">
    <section class="pinned" aria-labelledby="draft-title">
      <header class="bar">
        <h2 id="draft-title">"Draft"</h2>
        <button class="ghost" disabled={drafting.draft.is_empty()} on.click={clear_draft()}>
          <Icon name={icons.eraser}/>"Clear"
        </button>
      </header>
      <Editor pieces={checked.pieces}/>
      <p class="legend">
        <mark data-verdict="flagged">"Needs attention"</mark>
        <mark data-verdict="queried">"Means a whole side"</mark>
        <mark data-verdict="clear">"In order"</mark>
        "Unmarked words weren't read as a reference."
      </p>
    </section>
    <section aria-labelledby="points-title">
      <header class="bar">
        <h2 id="points-title">"For the judge's attention"</h2>
        <button class="primary" disabled={drafting.draft.is_blank()} on.click={@shows_note = true}>
          <Icon name={icons.gavel}/>"Make the note"
        </button>
      </header>
      if checked.caution is some(text) { <p class="alert warning">{text}</p> }
      <p role="status" class="tally" class.empty={checked.points.is_empty()}>
        if drafting.draft.is_blank() {
          "Paste a draft order, and each reference to a party will be checked."
        } else {
          {checked.tally()}
        }
      </p>
      // The keys are positions, since a key that held an offset would change at each keystroke.
      for i, point in checked.points key i {
        <PointCard point={point} titles={case.proceeding} on.find={find(point)}/>
      }
    </section>
  </div>
  if @shows_note {
    <NoteDialog case={case} checked={checked} on.close={@shows_note = false}/>
  }
}

// The textarea's own text is clear, and lies exactly over a marked copy.
pub view Editor(pieces: List<Piece>) {
  <div class="editor">
    <div class="layers">
      <div class="marked" aria-hidden="true">
        for i, piece in pieces key i {
          if piece.verdict is some(verdict) {
            <mark id="piece-{piece.start}" data-verdict={verdict.name}>{piece.text}</mark>
          } else {
            {piece.text}
          }
        }
        "\n"
      </div>
      <textarea
        id="draft"
        aria-label="Draft order"
        placeholder="Paste or type the draft order here."
        spellcheck="false"
        value={drafting.draft}
        on.input={drafting.set_draft(value)}
      ></textarea>
    </div>
  </div>
}

fn find(point: Point) {
  reference = point.finding.reference
  Window.focus("draft")
  Window.place_caret("draft", drafting.draft[..reference.end])
  Window.scroll_into_view("piece-{reference.start}")
}

// "Put it back" does nothing once the draft has moved on, since it would erase the new typing.
pub action clear_draft() {
  restart if running

  (case_id, before) = (desk.open_id, copy drafting.draft)
  drafting.set_draft("")
  if not await toasts.show_with_button("Cleared the draft.", "Put it back") { return }
  if desk.open_id == case_id and drafting.draft.is_empty() {
    drafting.set_draft(before)
  } else {
    toasts.show("The draft has changed since then, so it was left as it is.", kind: :warning)
  }
}
