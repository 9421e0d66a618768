// Reads back the pages of a form whose rows were drawn by `samples.draw_row`.
import unicode
import ./fill { Page }
import ./samples { Column, PageShape, figure_width, margin }

// Gives the preview's rows. Also checks that the print is the same, less what was preprinted.
pub fn read_rows(page: Page) -> List<Str> {
  rows = page.preview.lines()
  added = rows.map(row => row.replace(margin, "  ").replace("|", " ").trim_end() + "\n")
  expect page.print == added.join("")
  rows
}

// Also checks that what was preprinted is still there, in the same columns.
pub fn read_boxes(row: Str, widths: [Size]) -> List<Text> {
  parts = row.split('|').list()
  expect parts[0] == margin and parts[parts.size - 1].is_empty()
  boxes = parts[1..parts.size - 1]
  expect boxes.map(box => unicode.display_width(box)) == widths.map(width => Int(width))
  boxes.map(box => "{box}")
}

// Figures are set to the right, and the rest to the left. So each box is only trimmed on one side.
pub fn read_figures(row: Str, count: Size) -> List<Text> {
  read_boxes(row, List.filled(count, figure_width)).map(box => "{box.trim_start()}")
}

// Reads a row of the boxes above the item area, in the order of `Detail.all`.
pub fn read_details(row: Str, page: PageShape) -> List<Text> {
  read_boxes(row, page.boxes.map(box => Size(box.width))).map(box => "{box.trim_end()}")
}

// Reads a row of an item area that has the columns as `drawn`, in the order of `Column.all`.
pub fn read_columns(row: Str, drawn: [Column], page: PageShape) -> List<Text> {
  boxes = read_boxes(row, drawn.map(column => page.width(column)))
  Column.all.map(column => {
    box = boxes[drawn.find(column) else panic("every column is drawn")]
    if column is :item | :kg | :eur { "{box.trim_start()}" } else { "{box.trim_end()}" }
  })
}
