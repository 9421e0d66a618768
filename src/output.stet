// Saves the filled pages in a folder, as preview.txt and print.txt.
import file_changes
import file_details
import io
import ./fill { Page }

// A form feed, which makes a printer take the next sheet.
const page_break = "\u{c}"

// The next print, until it's renamed.
const draft_name = ".print.txt.draft"

fn preview_path(folder: Path) -> Path { "{folder}/preview.txt" }
fn print_path(folder: Path) -> Path { "{folder}/print.txt" }
fn draft_path(folder: Path) -> Path { "{folder}/{draft_name}" }

// Lists the outputs that are symbolic links. Whether one was followed or replaced, some folder
// could be left with a preview and a print of different shipments.
pub fn find_links(folder: Path) -> List<Text> {
  [preview_path(folder), print_path(folder)].filter(is_link).map(path => "{path}")
}

fn is_link(path: Path) -> Bool {
  file_details.metadata(path, follow: false)?.kind is some(:link)
}

pub fn would_replace(folder: Path, input: Path) -> Bool {
  written = [preview_path(folder), print_path(folder), draft_path(folder)]
  written.any(path => io.is_same_file(path, input))
}

// The old print is removed first and the new one is put in place last. So whenever this is stopped,
// any print.txt matches the preview.txt beside it.
pub fn save(folder: Path, pages: [Page]) {
  io.make_folders(folder)
  _lock = io.lock("{folder}/")
  withdraw_print(folder)
  io.save(preview_path(folder), pages.map(page => page.preview[..]).join(page_break))
  save_draft(folder, pages.map(page => page.print[..]).join(page_break))
  io.rename(draft_path(folder), print_path(folder))
}

// Removes the print, and leaves its permissions on an empty draft. That outlasts a run which fails
// or is killed, so the next one still has them.
fn withdraw_print(folder: Path) {
  if io.stat(print_path(folder))?.kind is some(:file) {
    io.remove(draft_path(folder))
    io.stage(print_path(folder), [], at: draft_path(folder))
  }

  io.remove(print_path(folder))
}

// This keeps the draft's permissions, as `io.save` would, but works if they make it read-only.
fn save_draft(folder: Path, text: Str) {
  opened = io.Folder.open_to_edit(folder)
  options = file_changes.SaveOptions { mode: 0o666, overwrite: :read_only }
  file_changes.save_many(batch => batch.stage(opened, draft_name, options, add => add(text)))
}
