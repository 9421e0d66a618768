// One sheet of preprinted paper, and the ink that's added to it. Only `write` adds ink.
import ./cells { Cell }
import ./shift as shifts { Shift }

// Where a box is on its page, counting from 0.
pub data Rect { top: Size, left: Size, width: Size, height: Size }

pub fn Rect.right(self) -> Size { @left + @width }
pub fn Rect.bottom(self) -> Size { @top + @height }

pub fn Rect.overlaps(self, other: Rect) -> Bool {
  @left < other.right()
    and other.left < @right()
    and @top < other.bottom()
    and other.top < @bottom()
}

// The two have no cell in common.
pub spec fn Rect.is_apart_from(self, other: Rect) -> Bool {
  @left + @width <= other.left
    or other.left + other.width <= @left
    or @top + @height <= other.top
    or other.top + other.height <= @top
}

// The whole box is on the page, and nothing is printed under it.
pub spec fn Rect.is_blank_on(self, page: [List<Cell>]) -> Bool {
  @top + @height <= page.size and every y in @top..@top + @height { @is_blank_in(page[y]) }
}

pub spec fn Rect.is_blank_in(self, row: [Cell]) -> Bool {
  @left + @width <= row.size and every x in @left..@left + @width { row[x] is :blank }
}

pub type Align = left | right
pub data TooWide { text: Text, needed: Size, width: Size }

// A text that has been printed on one line of a box.
pub data Imprint { box: Rect, line: Size, text: Text, align: Align }

pub type Sheet {
  pub readonly preprinted: List<List<Cell>>,
  ink: List<List<Cell>>,
  pub readonly imprints: ProofOnly<List<Imprint>> = proof_only([]),
}
  claim @ink.size == @preprinted.size and every y, row in @ink { row.size == @preprinted[y].size }

  // Whatever has been written is still there, whole, and on blank paper.
  claim every imprint in @imprints {
    imprint.box.is_blank_on(@preprinted) and is_inked(@ink, imprint)
  }

  // There's no other ink.
  claim every y, row in @ink {
    every x, cell in row {
      cell is :blank or any imprint in @imprints { imprint.covers(x, y) }
    }
  }

spec fn Imprint.covers(self, x: Int, y: Int) -> Bool {
  y == @box.top + @line and @box.left <= x < @box.left + @box.width
}

spec fn is_inked(ink: [List<Cell>], imprint: Imprint) -> Bool {
  y = imprint.box.top + imprint.line
  imprint.line < imprint.box.height
    and y < ink.size
    and imprint.box.left + imprint.box.width <= ink[y].size
    and cells.from_text(imprint.text) returns _
    and cells.from_text(imprint.text).size <= imprint.box.width
    and holds(ink[y], imprint.box, cells.from_text(imprint.text), imprint.align)
    and is_padded(ink[y], imprint.box, cells.from_text(imprint.text).size, imprint.align)
}

// The rest of the box's line is blank.
spec fn is_padded(row: [Cell], box: Rect, used: Int, align: Align) -> Bool {
  right = box.left + box.width
  every x in box.left..right {
    row[x] is :blank or if align is :left { x < box.left + used } else { x >= right - used }
  }
}

// The box is on blank paper, and nothing has been written in it from this line down.
pub spec fn Sheet.is_free(self, box: Rect, line: Int) -> Bool {
  box.is_blank_on(@preprinted) and every imprint in @imprints {
    imprint.box.is_apart_from(box) or (imprint.box == box and imprint.line < line)
  }
}

// The lines have been written in the box, from its top line down.
pub spec fn Sheet.shows(self, box: Rect, lines: [Text]) -> Bool {
  every line, text in lines {
    any imprint in @imprints {
      imprint.box == box and imprint.line == line and imprint.text == text
    }
  }
}

// It's the same sheet as `before`, and may have more written on it.
pub spec fn Sheet.extends(self, before: Sheet) -> Bool {
  @preprinted == before.preprinted and before.imprints.is_prefix_of(@imprints)
}

// What has been written since `before`.
pub spec fn Sheet.added(self, before: Sheet) -> [Imprint] {
  @imprints[min(before.imprints.size, @imprints.size)..]
}

pub fn Sheet.new(take preprinted: List<List<Cell>>) -> Sheet {
  claim result.preprinted == old preprinted and result.imprints.size == 0
  claim every row in result.ink {
    every cell in row { cell is :blank }
  }

  ink = preprinted.map(row => List.filled(row.size, Cell.blank))
  Sheet { preprinted, ink }
}

// Prints the text on one line of a box.
pub fn Sheet.write(edit self, box: Rect, line: Size, text: Str, align: Align) {
  require line < box.height
  proved require @is_free(box, line)
  claim @imprints
    == if succeeds { old @imprints + [Imprint { box, line, text, align }] } else { old @imprints }
  claim @preprinted == old @preprinted and @ink.size == old @ink.size

  // Nothing changes outside that line of the box.
  claim every y in 0..@ink.size {
    if y != box.top + line { @ink[y] == (old @ink)[y] }
  }

  claim is_same_outside(@ink[box.top + line], (old @ink)[box.top + line], box)

  // All of the text is printed, unless it's too wide.
  claim fails == (cells.from_text(text).size > box.width)
  claim if succeeds {
    holds(@ink[box.top + line], box, cells.from_text(text), align)
  }

  glyphs = cells.from_text(text)
  if not stamp(edit @ink[box.top + line], box, glyphs, align) {
    fail TooWide { text, needed: glyphs.size, width: box.width }
  }

  @imprints = proof_only(@imprints + [Imprint { box, line, text, align }])
}

spec fn is_same_outside(row: [Cell], before: [Cell], box: Rect) -> Bool {
  row.size == before.size
    and every x in 0..row.size { box.left <= x < box.left + box.width or row[x] == before[x] }
}

spec fn holds(row: [Cell], box: Rect, glyphs: [Cell], align: Align) -> Bool {
  right = box.left + box.width
  match align {
    :left => row[box.left..box.left + glyphs.size] == glyphs
    :right => row[right - glyphs.size..right] == glyphs
  }
}

// Copies all of the glyphs into the box's part of the row, or returns false and copies none.
fn stamp(edit row: List<Cell>, box: Rect, glyphs: [Cell], align: Align) -> Bool {
  require box.left + box.width <= row.size
  claim result == (glyphs.size <= box.width)
  claim is_same_outside(row, old row, box)
  claim if result { holds(row, box, glyphs, align) } else { row == old row }
  claim if box.is_blank_in(old row) { is_padded(row, box, glyphs.size, align) }

  if glyphs.size > box.width { return false }
  start = if align is :left { box.left } else { box.left + box.width - glyphs.size }
  for offset, glyph in glyphs { row[start + offset] = glyph }
  true
}

// The page to send to the printer, with only the added characters.
pub fn Sheet.print(take self, shift: Shift = Shift {}) -> Text {
  var ink = take @ink
  shift.apply(edit ink)
  ink.map(row => cells.to_text(row) + "\n").join("")
}

// The page as it will look once it's printed.
pub fn Sheet.preview(self) -> Text {
  var page = ""
  for y, row in @ink { page.add(cells.to_text(overlay(row, @preprinted[y])) + "\n") }
  page
}

fn overlay(ink: [Cell], paper: [Cell]) -> List<Cell> {
  require ink.size == paper.size
  claim result.size == ink.size
  claim every x in 0..ink.size {
    result[x] == if ink[x] is :blank { paper[x] } else { ink[x] }
  }

  List.filled_by(ink.size, x => if ink[x] is :blank { paper[x] } else { ink[x] })
}
