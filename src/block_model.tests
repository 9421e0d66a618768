// Fills generated forms that have blocks, reads every box back, and compares it with a slow model
// that fills one line of one block at a time.
import unicode
import ./fill { Page }
import ./form as forms
import ./notes
import ./readback { read_columns, read_details, read_figures, read_rows }
import ./references
import ./samples { Column, Consignment, Detail, Height, PageShape, draw_box, draw_row, figure }
import ./shipment as shipments { Refusal }
import ./wrap { Passage }

type BlockCount = Int where 1 <= it <= 4
data BlockPage { shape: PageShape, blocks: BlockCount, heights: [Height; 6], is_low: [Bool; 6] }
data Design { first: BlockPage, later: BlockPage }

const kg_places = 1
const caption = "表表"
const block_rows = samples.max_box_height + 1

fn Design.on(self, page: Size) -> read BlockPage {
  if page == 0 { @first } else { @later }
}

// From one block to the next, each box moves one place left, and a row up or down.
fn BlockPage.columns(self, block: Size) -> List<Column> {
  columns = @shape.columns()
  columns[block..] + columns[..block]
}

fn BlockPage.top(self, column: Column, block: Size) -> Size {
  if @is_low[Int(column)] == (block % 2 == 0) { 1 } else { 0 }
}

fn BlockPage.height(self, column: Column) -> Size { @heights[Int(column)] }

fn Design.description(self) -> Column {
  texts = @later.columns(0).filter(column => column is :goods | :marks)
  texts.sorted_by(
    column => (-@later.shape.width(column) * @later.height(column), @later.top(column, 0))
  )[0]
}

fn BlockPage.draw(self) -> Text {
  var area = ""
  for block in 0..@blocks {
    area.add("@block\n{caption}\n")
    for row in 0..block_rows {
      area.add(draw_row(@columns(block).map(column => {
        line = row - @top(column, block)
        width = @shape.width(column)
        name = if line == 0 { column.box_name } else { "" }
        if 0 <= line < @height(column) { draw_box(name, width) } else { " ".repeat(width) }
      })))
    }
  }

  samples.draw_page(@shape, area)
}

// Every line of every box, in the order of `Column.all`.
type Block = List<List<Text>>

fn BlockPage.blank_block(self) -> Block {
  Column.all.map(column => List.filled(@height(column), ""))
}

fn read_block(rows: [Str], design: BlockPage, block: Size) -> Block {
  var lines = design.blank_block()
  for y, row in rows {
    for at, text in read_columns(row, design.columns(block), design.shape) {
      if not text.is_empty() { lines[at][y - design.top(Column.all[at], block)] = text }
    }
  }

  lines
}

fn read_blocks(page: Page, design: BlockPage) -> List<Block> {
  rows = read_rows(page)
  List.filled_by(design.blocks, block => {
    top = 1 + samples.max_box_height + block * (1 + block_rows)
    expect rows[top] == caption
    read_block(rows[top + 1..top + 1 + block_rows], design, block)
  })
}

// An item or a note, and how many bytes of each of its values have been printed. `heading` is
// what's left of a note's.
data Entry {
  subject: Text,
  number: Text,
  values: List<Passage>,
  heading: Text = "",
  done: [Size; 6] = [0; 6],
}

fn Entry.is_finished(self) -> Bool {
  Column.all.all(column => @done[Int(column)] == @values[Int(column)].text.size)
}

fn Entry.take_line(edit self, column: Column, width: Size) -> Text {
  if not @heading.is_empty() and not @values[Int(column)].text.is_empty() {
    line = wrap.prose(@heading).excerpt(0, width, 1).lines.join("")
    @heading = @heading[line.size..].trim_start()
    return line
  }

  excerpt = @values[Int(column)].excerpt(@done[Int(column)], width, 1)
  @done[Int(column)] = excerpt.end
  excerpt.lines.join("")
}

// The blocks that have been filled on each page.
data Model { design: Design, pages: List<List<Block>> = [[]] }

// Fills blocks until the entry or the page ends. The references may be blank.
fn Model.fill(edit self, edit entry: Entry, from: Str = "", onward: Str = "") {
  design = @design.on(@pages.size - 1)
  description = @design.description()
  edit page = @pages[@pages.size - 1]
  while page.size < design.blocks and not entry.is_finished() {
    var block = design.blank_block()
    block[Int(Column.item)][0] = entry.number
    if page.is_empty() { block[Int(description)][0] += from }
    if page.size == design.blocks - 1 {
      block[Int(description)][design.height(description) - 1] += onward
    }

    for column in Column.all {
      for edit line in block[Int(column)] {
        if line.is_empty() { line = entry.take_line(column, design.shape.width(column)) }
      }
    }

    page.push(block)
  }
}

fn Model.fits(self, entry: Entry, from: Str = "") -> Bool {
  var trial = copy self, rest = copy entry
  trial.fill(edit rest, from)
  rest.is_finished()
}

fn Model.on_new_page(self) -> Model { Model { ..self, pages: @pages + [List<Block>()] } }

fn Model.with_entry(self, entry: Entry) -> Model {
  var model = copy self, rest = copy entry, from = ""
  description = @design.description()
  while not model.fits(rest, from) {
    number = model.pages.size
    width = @design.on(number - 1).shape.width(description)
    model.fill(edit rest, from, references.continued_on(number + 1, width))
    model.pages.push([])
    from = references.continued_from(entry.subject, number, @design.later.shape.width(description))
  }

  model.fill(edit rest, from)
  model
}

fn Model.is_too_wide_on(self, page: Size) -> Bool {
  shape = @design.on(page).shape
  @pages[page].any(
    block => Column.all.any(column => is_too_wide(block[Int(column)], shape.width(column)))
  )
}

fn is_too_wide(lines: [Text], width: Size) -> Bool {
  lines.any(line => unicode.display_width(line) > width)
}

fn Entry.is_too_wide_for(self, shape: PageShape) -> Bool {
  Column.all.any(column => {
    width = shape.width(column)
    is_too_wide(@values[Int(column)].excerpt(0, width, 999).lines, width)
  })
}

// Returns the page on which the entry starts.
fn Model.place(edit self, entry: Entry) -> Size {
  page = @pages.size - 1
  design = @design.on(page)
  free_lines = (design.blocks - @pages[page].size) * design.height(@design.description())
  has_room = @fits(entry) or (not @on_new_page().fits(entry) and free_lines >= 2)
  moves = not has_room
    or (page == 0
      and @with_entry(entry).is_too_wide_on(0)
      and not entry.is_too_wide_for(@design.later.shape))

  if moves { self = @on_new_page() }
  self = @with_entry(entry)
  if moves { page + 1 } else { page }
}

// Puts a value for each of the form's columns in the model's order, and leaves out the number.
fn reorder(passages: [Passage], form: forms.Form) -> List<Passage> {
  Column.all.map(column => {
    at = form.columns.find_where(other => other.name() == column.box_name)
      else panic("every column is drawn")
    if column is :item { wrap.verbatim("") } else { passages[at] }
  })
}

fn check_totals(pages: [Page], items: [samples.Item], item_pages: [Size]) {
  var kg = 0, cents = 0
  for number, page in pages {
    rows = page.preview.lines()
    expect read_figures(rows[0], 5)[3..] == [figure(kg, kg_places), figure(cents, 2)]
    for at, item in items {
      if item_pages[at] != number { continue }
      kg += Int(item.kg else 0)
      cents += item.cents
    }

    expect read_figures(rows[rows.size - 1], 4)[..2] == [figure(kg, kg_places), figure(cents, 2)]
  }
}

fn check_note_reference(page: Page, shape: PageShape, name: Str, note: Int, start: Size) {
  at = Detail.all.find_where(detail => detail.box_name == name) else panic("every detail is drawn")
  box = shape.boxes[at]
  expect read_details(page.preview.lines()[box.height], shape)[at]
    == references.see_note(note, start + 1, box.width)
}

// Some of the items' codes are lengthened, so that an item may be moved or refused for its width.
fn write_shipment(consignment: Consignment, has_long_codes: Bool) -> Text {
  text = samples.write_shipment(consignment, kg_places)
  if not has_long_codes { return text }
  at = text.find_bytes(`"items"`) else panic("a shipment has items")
  text[..at] + text[at..].replace("s-47b", "s-47bcde").replace("ab cd", "ab cd efgh")
}

test "every box of every block holds what the model says" (
  first: BlockPage,
  later: BlockPage,
  consignment: Consignment,
  has_long_codes: Bool,
) {
  // With the same boxes above the item area on both pages, the first page says what needs a note.
  var design = Design { first, later }
  design.later.shape.boxes = first.shape.boxes
  form_text = samples.join_pages(design.first.draw(), design.later.draw(), kg_places)
  if later.blocks * later.height(design.description()) < 3 {
    expect forms.read(form_text) fails _
    return
  }

  form = forms.read(form_text)
  shipment = shipments.read(write_shipment(consignment, has_long_codes), form)
  noted = notes.needed([form.first], shipment)

  var model = Model { design }, item_pages = List<Size>(), note_pages = List<Size>()
  for at, item in shipment.items {
    values = reorder(item.map(value => value.passage()), form)
    item_pages.push(model.place(Entry { subject: "item {at + 1}", number: "{at + 1}", values }))
  }

  for at, field in noted {
    var values = List.filled(Column.all.size, wrap.verbatim(""))
    values[Int(design.description())] = shipment.detail(field).passage()
    heading = "Note {at + 1} ({field.name}):"
    note_pages.push(model.place(Entry { subject: "note {at + 1}", number: "", values, heading }))
  }

  for page in 0..model.pages.size {
    if model.is_too_wide_on(page) {
      expect fill.pages(form, shipment) fails Refusal { .. }
      return
    }
  }

  pages = fill.pages(form, shipment)
  expect pages.size == model.pages.size
  for at, page in pages {
    model.pages[at].grow_to(design.on(at).blocks, design.on(at).blank_block())
    expect read_blocks(page, design.on(at)) == model.pages[at]
  }

  check_totals(pages, consignment.items, item_pages)
  for at, field in noted {
    check_note_reference(pages[0], first.shape, field.name, at + 1, note_pages[at])
  }
}
