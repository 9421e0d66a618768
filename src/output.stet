// Saves the filled pages in a folder, as preview.txt and print.txt.
import file_details
import io
import ./fill { Page }

// A form feed, which makes a printer take the next sheet.
const page_break = "\u{c}"

fn preview_path(folder: Path) -> Path { "{folder}/preview.txt" }
fn print_path(folder: Path) -> Path { "{folder}/print.txt" }

// Lists the outputs that are symbolic links. Whether one was followed or replaced, some folder
// could be left with a preview and a print of different shipments.
pub fn find_links(folder: Path) -> List<Text> {
  [preview_path(folder), print_path(folder)].filter(is_link).map(path => "{path}")
}

fn is_link(path: Path) -> Bool {
  file_details.metadata(path, follow: false)?.kind is some(:link)
}

pub fn would_replace(folder: Path, input: Path) -> Bool {
  io.is_same_file(preview_path(folder), input) or io.is_same_file(print_path(folder), input)
}

// The old print is removed first and the new one is saved last. So whenever this is stopped, any
// print.txt matches the preview.txt beside it.
pub fn save(folder: Path, pages: [Page]) {
  io.make_folders(folder)
  _lock = io.lock("{folder}/")
  io.remove(print_path(folder))
  io.save(preview_path(folder), pages.map(page => page.preview[..]).join(page_break))
  io.save(print_path(folder), pages.map(page => page.print[..]).join(page_break))
}
