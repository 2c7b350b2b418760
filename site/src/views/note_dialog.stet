// The note that goes up to the judge with the draft.
import icons { Icon }
import widgets/dialog
import ../calendar
import ../output/documents { file_name, note_paragraphs }
import ../review/review { Review }
import ../rules/case { Case }
import ../rules/english { dotted }
import ../rules/memo { memo_on }
import ./output_buttons { OutputButtons }
import ./sentence { Sentence }

pub view NoteDialog(case: Case, checked: Review, on.close) {
  live paragraphs = note_paragraphs(memo_on(case, calendar.as_on), checked)

  <dialog.Dialog class="note-dialog" aria-label="Note for the judge" on.close={on.close()}>
    <header class="bar">
      <h2>"Note for the judge"</h2>
      <OutputButtons
        what="note"
        paragraphs={@paragraphs}
        file_name={file_name(case.case_number, "note {dotted(calendar.as_on)}.rtf")}
      />
      <button class="ghost icon" aria-label="Close" on.click={on.close()}>
        <Icon name={icons.x}/>
      </button>
    </header>
    <article class="note">
      for i, paragraph in @paragraphs key i {
        <p
          class="align-{paragraph.alignment.name}"
          class.red={paragraph.is_red}
          class.detail={paragraph.depth > 0}
        >
          if not paragraph.bold.is_empty() { <b><Sentence text={paragraph.bold}/></b> }
          <Sentence text={paragraph.text}/>
        </p>
      }
    </article>
  </dialog.Dialog>
}
