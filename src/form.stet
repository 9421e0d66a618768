// A form: its two drawn pages, and what goes in each of their boxes.
import ./cells { Cell }
import ./drawing { Block, Drawing, FormError, Line, NamedBox }
import ./fields { Field }
import ./sheet { Align, Rect }
import ./stack { Stack }

// A column is one of the names in the item area, whether that's drawn as a table or in blocks.
// References and notes are printed in `description_column`.
pub type Form {
  pub readonly first: Template,
  pub readonly continuation: Template,
  pub readonly columns: List<Column>,
  pub readonly description_column: Size,
  pub readonly is_table: Bool,
}
  // Both pages have the same columns.
  claim @first.columns.size == @columns.size and @continuation.columns.size == @columns.size
  claim @description_column < @columns.size and not @columns[@description_column].holds_figures()

  // A box such as [kg.cf] is bound to that total of that column, with its decimal places.
  claim every slot in @first.slots { is_bound_as_named(slot.name, slot.content, @columns) }
  claim every slot in @continuation.slots { is_bound_as_named(slot.name, slot.content, @columns) }

// `columns` says where each of the form's columns is on this page.
pub type Template {
  pub readonly preprinted: List<List<Cell>>,
  pub readonly slots: List<Slot>,
  pub readonly columns: List<Stack>,
}
  // No box or column lies over preprinted text, or over another.
  claim every slot in @slots { slot.rect.height > 0 and slot.rect.is_blank_on(@preprinted) }
  claim every column in @columns {
    every box in column.boxes { box.is_blank_on(@preprinted) }
  }
  claim every i in 0..@slots.size {
    every j in 0..@slots.size { i == j or @slots[i].rect.is_apart_from(@slots[j].rect) }
  }

  claim every i in 0..@columns.size {
    every j in 0..@columns.size {
      i == j or every box in @columns[j].boxes { @columns[i].is_apart_from(box) }
    }
  }

  claim every slot in @slots {
    every column in @columns { column.is_apart_from(slot.rect) }
  }

  // Every block has a box for every column.
  claim every column in @columns { column.boxes.size == @columns[0].boxes.size }

pub type Column = item_number | field(Field)

// A box outside the item area.
pub data Slot { name: Text, rect: Rect, content: Content }

pub type Content =
  | field(Field)
  | total(Total, column: Size, places: u8)
  | page_number
  | page_count
  | item_count

// A box such as [kg.cf] holds a total of the column kg.
pub table Total | suffix: Str {
  brought       | "bf"
  carried       | "cf"
  grand         | "total"
}

pub spec fn is_bound_as_named(name: Str, content: Content, columns: [Column]) -> Bool {
  match content {
    :total(total, column, places) => column < columns.size
      and columns[column] is :field(field)
      and field.kind == :number(places)
      and name.bytes
        == field.name.bytes + match total {
          :brought => ".bf".bytes
          :carried => ".cf".bytes
          :grand => ".total".bytes
        }
    :field(field) => name == field.name and not name.has('.')
    :page_number => name == "page"
    :page_count => name == "pages"
    :item_count => name == "items"
  }
}

pub fn Form.template(self, page: Size) -> read Template {
  if page == 0 { @first } else { @continuation }
}

pub fn Form.detail_fields(self) -> List<Field> {
  slots = @first.slots + @continuation.slots
  slots.filter_map(slot => if slot.content is :field(field) { field } else { none })
}

pub fn Form.item_fields(self) -> List<Field> {
  @columns.filter_map(column => if column is :field(field) { field } else { none })
}

pub fn Column.name(self) -> Str {
  match self {
    :item_number => "item"
    :field(field) => field.name
  }
}

// An item's number counts as one of its figures.
pub spec fn Column.holds_figures(self) -> Bool {
  self is :item_number or (self is :field(field) and field.kind is :number(_))
}

// Whatever the program fills in by itself is a number, here and in a slot.
pub fn Column.align(self) -> Align {
  if self is :field(field) { field.align() } else { :right }
}

pub fn Slot.align(self) -> Align {
  if @content is :field(field) { field.align() } else { :right }
}

pub fn read(text: Str) -> Form {
  lines = drawing.number_lines(text)
  (first_at, later_at) = find_pages(lines)
  declared = fields.read(lines[..first_at])
  is_table = not lines.any(line => line.starts_block())
  first = drawing.read(lines[first_at], lines[first_at + 1..later_at], is_table)
  later = drawing.read(lines[later_at], lines[later_at + 1..], is_table)
  (columns, description_column) = if is_table {
    read_table(first, later, lines[later_at], declared)
  } else {
    read_blocks(first, later, declared)
  }

  form = Form {
    first: bind(first, columns, declared),
    continuation: bind(later, columns, declared),
    columns,
    description_column,
    is_table,
  }

  check_description_lines(form, later)
  check_carried_totals(first, later)
  form
}

// Returns where the headings of the first page and the continuation page are.
fn find_pages(lines: [Line]) -> (Size, Size) {
  first_at = find_heading(lines, "@first")
  later_at = find_heading(lines, "@continuation")
  if later_at < first_at {
    fail lines[later_at].error("@continuation has to come after @first")
  }

  (first_at, later_at)
}

fn find_heading(lines: [Line], heading: Str) -> Size {
  lines.find_where(line => line.text.trim_end() == heading)
    else fail FormError { line: max(lines.size, 1), message: "the form has no {heading} page" }
}

// Returns the columns, in the continuation page's order, and which of them is the description.
fn read_table(
  first: Drawing,
  later: Drawing,
  later_heading: Line,
  declared: Map<Text, Field>,
) -> (List<Column>, Size) {
  proved require fields.are_keyed_by_name(declared)

  later_row = later.blocks[0]
  check_row(first.blocks[0], later_row)
  check_row(later_row, first.blocks[0])

  columns = later_row.boxes.map(box => read_column(box, declared))
  description_column = choose_description_column(columns, later_row)
    else fail later_heading.error("the item area needs a column of text or codes")
  (columns, description_column)
}

// Returns the same as `read_table`. The continuation page's first block defines the columns, and
// each other block needs the same names.
fn read_blocks(first: Drawing, later: Drawing, declared: Map<Text, Field>) -> (List<Column>, Size) {
  proved require fields.are_keyed_by_name(declared)

  defining_block = later.blocks[0]
  check_block(defining_block, declared)
  for block in first.blocks + later.blocks[1..] {
    check_block(block, declared)
    check_has_names_of(block, defining_block)
    check_has_names_of(defining_block, block)
  }

  columns = defining_block.boxes.map(box => read_column(box, declared))
  description_column = choose_description_column(columns, defining_block)
    else fail defining_block.error("needs a box of text or codes, for the description")
  (columns, description_column)
}

fn check_row(row: Block, other_page: Block) {
  claim if succeeds { has_no_name_twice(row) }

  check_names(row, "the item area", box => if not has_box(other_page.boxes, box.name) {
    fail box.error("is missing from the other page's item area")
  })
}

fn check_block(block: Block, declared: Map<Text, Field>) {
  proved require fields.are_keyed_by_name(declared)
  claim if succeeds { has_no_name_twice(block) }

  // A misspelled name is reported here, and not as missing from the other blocks.
  check_names(block, "its block", box => { _ = read_column(box, declared) })
  if not has_box(block.boxes, "item") {
    fail block.error("has no box [item], for the item's number")
  }
}

// Refuses the first box that either fails `check_box` or repeats a name.
fn check_names(block: Block, place: Str, check_box: fn(NamedBox) fails FormError) {
  claim if succeeds { has_no_name_twice(block) }

  for at, box in block.boxes {
    check_box(box)
    if has_box(block.boxes[..at], box.name) { fail box.error("is in {place} twice") }
  }
}

spec fn has_no_name_twice(block: Block) -> Bool {
  every i in 0..block.boxes.size {
    every j in 0..i { block.boxes[i].name != block.boxes[j].name }
  }
}

fn check_has_names_of(block: Block, other: Block) {
  for box in other.boxes {
    if not has_box(block.boxes, box.name) {
      fail block.error("has no box [{box.name}], though there's one on line {box.line}")
    }
  }
}

// A split item may need one line between two references. A table with fewer is accepted, and
// refuses just the items that need them.
fn check_description_lines(form: Form, later: Drawing) {
  if not form.is_table and form.continuation.columns[form.description_column].lines() < 3 {
    fail later.blocks[0].boxes[form.description_column].error(
      "is the description, which needs at least 3 lines in all on this page"
    )
  }
}

// A figure that's carried needs a box on each side of every page break.
fn check_carried_totals(first: Drawing, later: Drawing) {
  for box in first.boxes + later.boxes {
    (column, some("bf" | "cf")) = box.name.cut('.') else continue
    if not (has_box(first.boxes, "{column}.cf")
        and has_box(later.boxes, "{column}.bf")
        and has_box(later.boxes, "{column}.cf")) {
      fail box.error(
        "needs [{column}.cf] on both pages, and [{column}.bf] on the continuation page"
      )
    }
  }
}

fn has_box(boxes: [NamedBox], name: Str) -> Bool { boxes.any(box => box.name == name) }

fn read_column(box: NamedBox, declared: Map<Text, Field>) -> Column {
  proved require fields.are_keyed_by_name(declared)
  claim if succeeds { result.name() == box.name }

  if box.name == "item" { :item_number } else { :field(declared_field(box, declared)) }
}

fn declared_field(box: NamedBox, declared: Map<Text, Field>) -> Field {
  declared.get(box.name) else fail box.error("isn't declared with @text, @code or @number")
}

// The block's largest box of text, or if there's none, of codes. A tie goes to the first.
fn choose_description_column(columns: [Column], block: Block) -> Size? {
  claim if result is some(at) { at < columns.size and not columns[at].holds_figures() }

  for kind in [fields.Kind.text, fields.Kind.code] {
    areas = List.filled_by(columns.size, at => {
      if columns[at] is :field(field) and field.kind == kind {
        block.boxes[at].rect.width * block.boxes[at].rect.height
      } else {
        0
      }
    })

    if areas.any(area => area > 0) { return areas.find_max_by(area => area) }
  }

  none
}

fn bind(page: Drawing, columns: [Column], declared: Map<Text, Field>) -> Template {
  proved require fields.are_keyed_by_name(declared)
  proved require every i in 0..columns.size {
    every j in 0..i { columns[i].name() != columns[j].name() }
  }

  claim if succeeds {
    every slot in result.slots { is_bound_as_named(slot.name, slot.content, columns) }
  }

  // Every box and column is where it was drawn under that name.
  claim if succeeds {
    result.preprinted == page.preprinted
      and result.slots.size == page.boxes.size
      and every at, box in page.boxes {
        result.slots[at].name == box.name and result.slots[at].rect == box.rect
      }
  }

  claim if succeeds {
    result.columns.size == columns.size
      and every at, column in columns { is_drawn_as(result.columns[at], column.name(), page) }
  }

  Template {
    preprinted: page.preprinted,
    slots: page.boxes.map(box => Slot {
      name: box.name,
      rect: box.rect,
      content: read_content(box, columns, declared),
    }),
    columns: columns.map(column => find_column(page, column.name())),
  }
}

spec fn is_drawn_as(column: Stack, name: Str, page: Drawing) -> Bool {
  column.boxes.size == page.blocks.size and every at, block in page.blocks {
    any box in block.boxes { box.name == name and box.rect == column.boxes[at] }
  }
}

fn find_column(page: Drawing, name: Str) -> Stack {
  claim if succeeds { is_drawn_as(result, name, page) }

  boxes = page.blocks.map(block => find_box(block, name))
  first = boxes[0].rect
  for box in boxes {
    if box.rect.width != first.width or box.rect.height != first.height {
      fail box.error(
        "is {box.rect.width} wide and {box.rect.height} high, "
          + "but {first.width} wide and {first.height} high in this page's first block"
      )
    }
  }

  Stack(boxes.map(box => box.rect))
}

fn find_box(block: Block, name: Str) -> NamedBox {
  block.boxes.first_where(box => box.name == name) else panic("every block has every column")
}

fn read_content(box: NamedBox, columns: [Column], declared: Map<Text, Field>) -> Content {
  proved require fields.are_keyed_by_name(declared)
  claim if succeeds { is_bound_as_named(box.name, result, columns) }

  match box.name {
    "page" => :page_number
    "pages" => :page_count
    "items" => :item_count
    "item" => fail box.error("has to be in the item area")
    name if name.has('.') => read_total(box, columns)
    else => :field(declared_field(box, declared))
  }
}

fn read_total(box: NamedBox, columns: [Column]) -> Content {
  claim if succeeds { is_bound_as_named(box.name, result, columns) }

  (name, suffix) = box.name.cut('.')
  total = Total.all.first_where(each => suffix == each.suffix)
    else fail box.error("has a dot, so it should end in .bf, .cf or .total")

  for at, column in columns {
    if column is :field(field) and field.name == name and field.kind is :number(places) {
      return :total(total, at, places)
    }
  }

  fail box.error("can only add up a column of numbers in the item area")
}
