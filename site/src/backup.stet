// A case and its draft as a file, to keep safe or to take to another computer.
import json { Json }
import widgets/toasts
import ./desk
import ./drafting
import ./output/documents { file_name }
import ./rules/case { Case }

data Backup { case: Case, draft: Text = "" }
Backup is Json { is_saved = true }

pub fn download_backup(id: Int, case: Case) {
  text = json.encode(Backup { case, draft: drafting.draft_of(id) })
  Files.download(
    Files.from_bytes(file_name(case.case_number, "backup.json"), "application/json", text)
  )
}

// It's added beside the other cases, so it can't overwrite later work. Reading it tests all of the
// register's rules.
pub fn open_backup(file: File) -> Bool {
  text = await Files.read_text(file) else ""
  if json.try_decode<Backup>(text) is some(backup) {
    drafting.add_with_draft(backup.case, backup.draft)
    return true
  }

  toasts.show("“{Files.name(file)}” isn't a backup from this page, or it's damaged.", kind: :error)
  false
}
