// Measures the boxes and the item area that a clerk has drawn on one page.
import ./cells { Cell }
import ./sheet { Rect }

// A line of the form's file, numbered from 1.
pub data Line { number: Size, text: Text }
pub data FormError { line: Size, message: Text }

pub data NamedBox { name: Text, line: Size, rect: Rect }

// A box for each column, by row and then from the left, in the rows from `top` up to `bottom`.
pub data Block { line: Size, top: Size, bottom: Size, boxes: List<NamedBox> }

// `boxes` are those outside the item area. A table has a block for each of its rows.
pub type Drawing {
  pub readonly preprinted: List<List<Cell>>,
  pub readonly boxes: List<NamedBox>,
  pub readonly blocks: List<Block>,
}
  // No box lies over preprinted text, or over another.
  claim are_on_blank_paper(@boxes, @preprinted) and are_apart(@boxes)
  claim every block in @blocks { is_well_drawn(block, @preprinted) }

  // The blocks stand one below another, and each has its rows to itself.
  claim not @blocks.is_empty() and are_in_order(@blocks)
  claim every block in @blocks {
    every box in @boxes {
      box.rect.top + box.rect.height <= block.top or block.bottom <= box.rect.top
    }
  }

pub spec fn is_well_drawn(block: Block, preprinted: [List<Cell>]) -> Bool {
  are_on_blank_paper(block.boxes, preprinted)
    and are_apart(block.boxes)
    and every box in block.boxes {
      block.top <= box.rect.top and box.rect.top + box.rect.height <= block.bottom
    }
}

pub spec fn are_in_order(blocks: [Block]) -> Bool {
  every i in 0..blocks.size {
    every j in 0..i { blocks[j].bottom <= blocks[i].top }
  }
}

// The number of a @block line, and the row of the page that comes after it.
data BlockStart { line: Size, top: Size }

spec fn run_down_the_page(starts: [BlockStart]) -> Bool {
  every i in 0..starts.size {
    every j in 0..i { starts[j].top <= starts[i].top }
  }
}

// The rows that have been read so far, and the boxes in them.
type Sketch { preprinted: List<List<Cell>> = [], boxes: List<NamedBox> = [] }
  claim are_on_blank_paper(@boxes, @preprinted) and are_apart(@boxes)

pub spec fn are_on_blank_paper(boxes: [NamedBox], preprinted: [List<Cell>]) -> Bool {
  every box in boxes {
    box.rect.width > 0 and box.rect.height > 0 and box.rect.is_blank_on(preprinted)
  }
}

pub spec fn are_apart(boxes: [NamedBox]) -> Bool {
  every i in 0..boxes.size {
    every j in 0..boxes.size { i == j or boxes[i].rect.is_apart_from(boxes[j].rect) }
  }
}

pub fn number_lines(text: Str) -> List<Line> {
  lines = text.lines()
  List.filled_by(lines.size, at => Line { number: at + 1, text: lines[at] })
}

pub fn Line.error(self, message: Str) -> FormError { FormError { line: @number, message } }

pub fn NamedBox.error(self, problem: Str) -> FormError {
  FormError { line: @line, message: "the box [{@name}] {problem}" }
}

pub fn Block.error(self, problem: Str) -> FormError {
  FormError { line: @line, message: "this block {problem}" }
}

pub fn Line.starts_block(self) -> Bool { @text.trim_end() == "@block" }

// Reads the lines under a page's heading.
pub fn read(heading: Line, lines: [Line], is_table: Bool) -> Drawing {
  var sketch = Sketch {}, block_starts = List<BlockStart>()
  var area_top: Size? = none, area_bottom: Size? = none
  last = lines.find_last_where(line => not line.text.is_blank())
    else fail heading.error("nothing is drawn on this page")

  for at, line in lines[..last + 1] {
    invariant every start in block_starts { start.top <= (area_bottom else sketch.preprinted.size) }

    if cells.find_unprintable(line.text) is some(char) {
      fail line.error("{char} has no fixed width, so it can't be used in a drawing")
    }

    rows = sketch.preprinted.size
    match line.text.trim_end() {
      "@items" if area_top is none => {
        if not is_table and (at == last or not lines[at + 1].starts_block()) {
          fail line.error("a form with blocks needs @block right after @items, on both pages")
        }

        area_top = rows
      }
      "@end" if area_top is not none and area_bottom is none => area_bottom = rows
      "@items" | "@end" => fail line.error("a page has one @items, and then one @end")
      "@block" if area_top is not none and area_bottom is none =>
        block_starts.push(BlockStart { line: line.number, top: rows })
      "@block" => fail line.error("@block has to come between @items and @end")
      text if text.starts_with("@") => sketch.add_pointed_boxes(line)
      else => sketch.add_row(line)
    }
  }

  (some(top), some(bottom)) = (area_top, area_bottom)
    else fail heading.error("this page needs an item area, between @items and @end")
  if not is_table { return sketch.find_blocks(block_starts, bottom) }
  sketch.find_columns(top, bottom) else fail heading.error("this page's item area has no columns")
}

// A box runs from its [ to its ], and neither they nor its name are on the paper.
fn Sketch.add_row(edit self, line: Line) {
  claim @preprinted.size >= (old @preprinted).size

  var row = cells.from_text(line.text), opening: Size? = none
  var found = List<NamedBox>()
  for x in 0..row.size {
    invariant are_apart(found)
    invariant every box in found {
      box.rect.top == @preprinted.size
        and box.rect.height == 1
        and box.rect.width > 0
        and box.rect.left + box.rect.width <= (opening else x)
        and box.rect.is_blank_in(row)
    }

    if row[x] == :glyph("[") {
      if opening is not none { break }
      opening = x
    } else if row[x] == :glyph("]") {
      left = opening.take() else fail line.error("the ] in column {x + 1} has no [")
      rect = Rect { top: @preprinted.size, left, width: x + 1 - left, height: 1 }
      found.push(NamedBox { name: cells.to_text(row[left + 1..x]).trim(), line: line.number, rect })
      for inside in left..=x { row[inside] = :blank }
    }
  }

  if opening is some(left) { fail line.error("the [ in column {left + 1} has no ]") }
  @preprinted.push(row)
  for at, box in found {
    invariant every later in found[at..] { @has_room_for(later.rect) }

    @add_bracketed_box(box, line)
  }
}

spec fn Sketch.has_room_for(self, rect: Rect) -> Bool {
  rect.width > 0
    and rect.height > 0
    and rect.is_blank_on(@preprinted)
    and every box in @boxes { box.rect.is_apart_from(rect) }
}

// Brackets with no name add a line to the box above them.
fn Sketch.add_bracketed_box(edit self, box: NamedBox, line: Line) {
  proved require box.rect.height == 1 and @has_room_for(box.rect)
  claim every other: Rect {
    if (old self).has_room_for(other) and other.is_apart_from(box.rect) { @has_room_for(other) }
  }

  if not box.name.is_empty() { return @boxes.push(box) }

  above = @boxes.find_where(other => is_directly_above(other.rect, box.rect)) else fail line.error(
    "the box in column {box.rect.left + 1} has no name, and doesn't line up with one above it"
  )
  @boxes[above].rect.height += 1
}

fn is_directly_above(upper: Rect, lower: Rect) -> Bool {
  upper.bottom() == lower.top and upper.left == lower.left and upper.width == lower.width
}

// Reads a line such as "@  ^^ origin  ^ urgent", whose carets mark boxes in the row above.
fn Sketch.add_pointed_boxes(edit self, line: Line) {
  claim @preprinted.size == (old @preprinted).size

  if not line.text[1..].trim_start().starts_with("^") {
    fail line.error("expected @items, @end, @block, or carets that point at a box")
  }

  if @preprinted.is_empty() { fail line.error("there's no row above these carets") }

  row = cells.from_text(line.text)
  caret = Cell.glyph("^")
  var left = find_from(row, 0, cell => cell == caret)
  while left < row.size {
    right = find_from(row, left, cell => cell != caret)
    next = find_from(row, right, cell => cell == caret)
    rect = Rect { top: @preprinted.size - 1, left, width: right - left, height: 1 }
    @add_box(NamedBox { name: cells.to_text(row[right..next]).trim(), line: line.number, rect })
    left = next
  }
}

fn Sketch.add_box(edit self, box: NamedBox) {
  require box.rect.width > 0 and box.rect.height > 0

  if @boxes.first_where(other => other.rect.overlaps(box.rect)) is some(other) {
    fail box.error("overlaps [{other.name}]")
  }

  reserve(edit @preprinted, box)
  @boxes.push(box)
}

// Returns the row's size if no cell matches.
fn find_from(row: [Cell], start: Size, matches: fn(Cell) -> Bool) -> Size {
  offset = row[start..].find_where(matches) else return row.size
  start + offset
}

// Turns the boxes on the item area's first row into columns that reach its last. Returns none if
// there aren't any.
fn Sketch.find_columns(self, top: Size, bottom: Size) -> Drawing? {
  var preprinted = @preprinted, boxes = List<NamedBox>(), columns = List<NamedBox>()
  for at, box in @boxes {
    invariant are_apart(boxes) and are_apart(columns)
    invariant every other in boxes {
      other.rect.top + other.rect.height <= top or bottom <= other.rect.top
    }

    invariant are_on_blank_paper(boxes, preprinted) and are_on_blank_paper(columns, preprinted)
    invariant every column in columns {
      column.rect.top == top and column.rect.height == bottom - top
    }

    invariant every later in @boxes[at..] {
      every earlier in boxes { earlier.rect.is_apart_from(later.rect) }
    }

    invariant every later in @boxes[at..] {
      later.rect.top != top or every column in columns { column.rect.is_apart_from(later.rect) }
    }

    if is_outside(box.rect, top, bottom) {
      boxes.push(box)
    } else if box.rect.top == top and box.rect.bottom() <= bottom {
      column = NamedBox { ..box, rect: Rect { ..box.rect, height: bottom - top } }
      reserve(edit preprinted, column)
      columns.push(column)
    } else {
      fail box.error("is in the item area, so it has to start on its first row and end inside it")
    }
  }

  if columns.is_empty() { return none }
  columns.sort_by(column => column.rect.left)
  Drawing {
    preprinted,
    boxes,
    blocks: List.filled_by(bottom - top, row => table_row(columns, top + row)),
  }
}

fn table_row(columns: [NamedBox], top: Size) -> Block {
  boxes = columns.map(column => NamedBox { ..column, rect: Rect { ..column.rect, top, height: 1 } })
  Block { line: columns[0].line, top, bottom: top + 1, boxes }
}

// Sorts the boxes into the blocks, each of which runs to the next, or else to `area_bottom`.
fn Sketch.find_blocks(self, starts: [BlockStart], area_bottom: Size) -> Drawing {
  require not starts.is_empty()
  proved require run_down_the_page(starts) and every start in starts { start.top <= area_bottom }

  var blocks = List<Block>()
  for at, start in starts {
    bottom = if at + 1 < starts.size { starts[at + 1].top } else { area_bottom }
    blocks.push(@find_block(start, bottom))
  }

  boxes = @boxes.filter(box => is_outside(box.rect, starts[0].top, area_bottom))
  Drawing { preprinted: @preprinted, boxes, blocks }
}

fn Sketch.find_block(self, start: BlockStart, bottom: Size) -> Block {
  claim if succeeds {
    result.top == start.top and result.bottom == bottom and is_well_drawn(result, @preprinted)
  }

  var boxes = @boxes.filter(box => not is_outside(box.rect, start.top, bottom))
  for box in boxes {
    if box.rect.top < start.top or box.rect.bottom() > bottom {
      fail box.error("crosses the edge of a block")
    }
  }

  boxes.sort_by(box => (box.rect.top, box.rect.left))
  Block { line: start.line, top: start.top, bottom, boxes }
}

fn is_outside(rect: Rect, top: Size, bottom: Size) -> Bool {
  rect.bottom() <= top or rect.top >= bottom
}

// Checks that the paper under a box is blank, and lengthens any row that stops short of it.
fn reserve(edit preprinted: List<List<Cell>>, box: NamedBox) {
  require box.rect.top + box.rect.height <= preprinted.size
  claim if succeeds { box.rect.is_blank_on(preprinted) }
  claim preprinted.size == (old preprinted).size
  claim every y, row in old preprinted { row.is_prefix_of(preprinted[y]) }

  for y in box.rect.top..box.rect.bottom() {
    edit row = preprinted[y]
    row.grow_to(box.rect.right(), :blank)
    under = row[box.rect.left..box.rect.right()]
    if under.any(cell => cell is not :blank) {
      fail box.error("would print over {describe(under)}")
    }
  }
}

// A wide character that starts just before these cells has no text among them.
fn describe(preprinted: [Cell]) -> Text {
  text = cells.to_text(preprinted)
  if text.is_blank() { "half of a wide character" } else { "\"{text.trim()}\"" }
}
