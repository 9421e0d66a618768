// Measures the boxes and the item area that a clerk has drawn on one page.
import ./cells { Cell }
import ./sheet { Rect }

// A line of the form's file, numbered from 1.
pub data Line { number: Size, text: Text }
pub data FormError { line: Size, message: Text }

pub data NamedBox { name: Text, line: Size, rect: Rect }

// Each of the columns is as tall as the item area.
pub data Drawing { preprinted: List<List<Cell>>, boxes: List<NamedBox>, columns: List<NamedBox> }

pub fn number_lines(text: Str) -> List<Line> {
  lines = text.lines()
  List.filled_by(lines.size, at => Line { number: at + 1, text: lines[at] })
}

pub fn Line.error(self, message: Str) -> FormError { FormError { line: @number, message } }

pub fn NamedBox.error(self, problem: Str) -> FormError {
  FormError { line: @line, message: "the box [{@name}] {problem}" }
}

// Reads the lines under a page's heading.
pub fn read(heading: Line, lines: [Line]) -> Drawing {
  var drawing = Drawing { preprinted: [], boxes: [], columns: [] }
  var area_top: Size? = none, area_bottom: Size? = none
  last = lines.find_last_where(line => not line.text.is_blank())
    else fail heading.error("nothing is drawn on this page")

  for line in lines[..last + 1] {
    if cells.find_unprintable(line.text) is some(char) {
      fail line.error("{char} has no fixed width, so it can't be used in a drawing")
    }

    rows = drawing.preprinted.size
    match line.text.trim_end() {
      "@items" if area_top is none => area_top = rows
      "@end" if area_top is not none and area_bottom is none => area_bottom = rows
      "@items" | "@end" => fail line.error("a page has one @items, and then one @end")
      text if text.starts_with("@") => drawing.add_pointed_boxes(line)
      else => drawing.add_row(line)
    }
  }

  (some(top), some(bottom)) = (area_top, area_bottom)
    else fail heading.error("this page needs an item area, between @items and @end")
  drawing.find_columns(top, bottom)
  if drawing.columns.is_empty() { fail heading.error("this page's item area has no columns") }
  drawing
}

// A box runs from its [ to its ], and neither they nor its name are on the paper.
fn Drawing.add_row(edit self, line: Line) {
  var row = cells.from_text(line.text), opening: Size? = none
  for x in 0..row.size {
    if row[x] == :glyph("[") {
      if opening is not none { break }
      opening = x
    } else if row[x] == :glyph("]") {
      left = opening.take() else fail line.error("the ] in column {x + 1} has no [")
      rect = Rect { top: @preprinted.size, left, width: x + 1 - left, height: 1 }
      @add_bracketed_box(cells.to_text(row[left + 1..x]).trim(), rect, line)
      for inside in left..=x { row[inside] = :blank }
    }
  }

  if opening is some(left) { fail line.error("the [ in column {left + 1} has no ]") }
  @preprinted.push(row)
}

// Brackets with no name add a line to the box above them.
fn Drawing.add_bracketed_box(edit self, name: Str, rect: Rect, line: Line) {
  if not name.is_empty() {
    return @boxes.push(NamedBox { name, line: line.number, rect })
  }

  edit above = @boxes.first_where(box => is_directly_above(box.rect, rect)) else fail line.error(
    "the box in column {rect.left + 1} has no name, and doesn't line up with one above it"
  )
  above.rect.height += 1
}

fn is_directly_above(upper: Rect, lower: Rect) -> Bool {
  upper.bottom() == lower.top and upper.left == lower.left and upper.width == lower.width
}

// Reads a line such as "@  ^^ origin  ^ urgent", whose carets mark boxes in the row above.
fn Drawing.add_pointed_boxes(edit self, line: Line) {
  if not line.text[1..].trim_start().starts_with("^") {
    fail line.error("expected @items, @end, or carets that point at a box")
  }

  if @preprinted.is_empty() { fail line.error("there's no row above these carets") }

  row = cells.from_text(line.text)
  caret = Cell.glyph("^")
  var left = find_from(row, 0, cell => cell == caret)
  while left < row.size {
    right = find_from(row, left, cell => cell != caret)
    next = find_from(row, right, cell => cell == caret)
    rect = Rect { top: @preprinted.size - 1, left, width: right - left, height: 1 }
    box = NamedBox { name: cells.to_text(row[right..next]).trim(), line: line.number, rect }
    if @boxes.first_where(other => other.rect.overlaps(rect)) is some(other) {
      fail box.error("overlaps [{other.name}]")
    }

    @reserve(box)
    @boxes.push(box)
    left = next
  }
}

// Returns the row's size if no cell matches.
fn find_from(row: [Cell], start: Size, matches: fn(Cell) -> Bool) -> Size {
  offset = row[start..].find_where(matches) else return row.size
  start + offset
}

// Turns the boxes on the item area's first row into columns that reach its last.
fn Drawing.find_columns(edit self, top: Size, bottom: Size) {
  for box in replace(edit @boxes, []) {
    if box.rect.bottom() <= top or box.rect.top >= bottom {
      @boxes.push(box)
    } else if box.rect.top == top and box.rect.bottom() <= bottom {
      column = NamedBox { ..box, rect: Rect { ..box.rect, height: bottom - top } }
      @reserve(column)
      @columns.push(column)
    } else {
      fail box.error("is in the item area, so it has to start on its first row and end inside it")
    }
  }

  @columns.sort_by(column => column.rect.left)
}

// Checks that the paper under a box is blank, and lengthens any row that stops short of it.
fn Drawing.reserve(edit self, box: NamedBox) {
  for edit row in @preprinted[box.rect.top..box.rect.bottom()] {
    row.grow_to(box.rect.right(), :blank)
    under = row[box.rect.left..box.rect.right()]
    if under.any(cell => cell is not :blank) {
      fail box.error("would print over {describe(under)}")
    }
  }
}

// A wide character that starts just before these cells has no text among them.
fn describe(preprinted: [Cell]) -> Text {
  text = cells.to_text(preprinted)
  if text.is_blank() { "half of a wide character" } else { "\"{text.trim()}\"" }
}
