// A form: its two drawn pages, and what goes in each of their boxes.
import ./cells { Cell }
import ./drawing { Block, Drawing, FormError, Line, NamedBox }
import ./fields { Field }
import ./sheet { Align, Rect }
import ./stack { Stack }

// A column is one of the names in the item area, whether that's drawn as a table or in blocks.
// References and notes are printed in `description_column`.
pub type Form {
  pub readonly first: Template,
  pub readonly continuation: Template,
  pub readonly columns: List<Column>,
  pub readonly description_column: Size,
  pub readonly is_table: Bool,
}
  // Both pages have the same columns.
  claim @first.columns.size == @columns.size and @continuation.columns.size == @columns.size
  claim @description_column < @columns.size and not @columns[@description_column].holds_figures()

  // A box such as [kg.cf] is bound to that total of that column, with its decimal places.
  claim every slot in @first.slots { is_bound_as_named(slot.name, slot.content, @columns) }
  claim every slot in @continuation.slots { is_bound_as_named(slot.name, slot.content, @columns) }

// `columns` says where each of the form's columns is on this page.
pub type Template {
  pub readonly preprinted: List<List<Cell>>,
  pub readonly slots: List<Slot>,
  pub readonly columns: List<Stack>,
}
  // No box or column lies over preprinted text, or over another.
  claim every slot in @slots { slot.rect.height > 0 and slot.rect.is_blank_on(@preprinted) }
  claim every column in @columns {
    every box in column.boxes { box.is_blank_on(@preprinted) }
  }
  claim every i in 0..@slots.size {
    every j in 0..@slots.size { i == j or @slots[i].rect.is_apart_from(@slots[j].rect) }
  }

  claim every i in 0..@columns.size {
    every j in 0..@columns.size {
      i == j or every box in @columns[j].boxes { @columns[i].is_apart_from(box) }
    }
  }

  claim every slot in @slots {
    every column in @columns { column.is_apart_from(slot.rect) }
  }

  // Every block has a box for every column.
  claim every column in @columns { column.boxes.size == @columns[0].boxes.size }

pub type Column = item_number | field(Field)

// A box outside the item area.
pub data Slot { name: Text, rect: Rect, content: Content }

pub type Content =
  | field(Field)
  | total(Total, column: Size, places: u8)
  | page_number
  | page_count
  | item_count

// A box such as [kg.cf] holds a total of the column kg.
pub table Total | suffix: Str {
  brought       | "bf"
  carried       | "cf"
  grand         | "total"
}

pub spec fn is_bound_as_named(name: Str, content: Content, columns: [Column]) -> Bool {
  match content {
    :total(total, column, places) => column < columns.size
      and columns[column] is :field(field)
      and field.kind == :number(places)
      and name.bytes
        == field.name.bytes + match total {
          :brought => ".bf".bytes
          :carried => ".cf".bytes
          :grand => ".total".bytes
        }
    :field(field) => name == field.name and not name.has('.')
    :page_number => name == "page"
    :page_count => name == "pages"
    :item_count => name == "items"
  }
}

pub fn Form.template(self, page: Size) -> read Template {
  if page == 0 { @first } else { @continuation }
}

pub fn Form.detail_fields(self) -> List<Field> {
  slots = @first.slots + @continuation.slots
  slots.filter_map(slot => if slot.content is :field(field) { field } else { none })
}

pub fn Form.item_fields(self) -> List<Field> {
  @columns.filter_map(column => if column is :field(field) { field } else { none })
}

pub fn Column.name(self) -> Str {
  match self {
    :item_number => "item"
    :field(field) => field.name
  }
}

// An item's number counts as one of its figures.
pub spec fn Column.holds_figures(self) -> Bool {
  self is :item_number or (self is :field(field) and field.kind is :number(_))
}

pub fn Column.align(self) -> Align {
  if self is :field(field) and field.kind is :text | :code { :left } else { :right }
}

pub fn Slot.align(self) -> Align {
  if @content is :field(field) and field.kind is :text | :code { :left } else { :right }
}

pub fn read(text: Str) -> Form {
  lines = drawing.number_lines(text)
  first_at = find_heading(lines, "@first")
  later_at = find_heading(lines, "@continuation")
  if later_at < first_at {
    fail lines[later_at].error("@continuation has to come after @first")
  }

  declared = fields.read(lines[..first_at])
  is_table = not lines.any(line => line.starts_block())
  first = drawing.read(lines[first_at], lines[first_at + 1..later_at], is_table)
  later = drawing.read(lines[later_at], lines[later_at + 1..], is_table)
  model = later.blocks[0]
  if is_table {
    check_columns(first.blocks[0], model)
    check_columns(model, first.blocks[0])
  } else {
    check_blocks(first.blocks + later.blocks[1..], model, declared)
  }

  columns = model.boxes.map(box => read_column(box, declared))
  description_column = choose_description_column(columns, model) else {
    if not is_table {
      fail model.error("needs a box of text or codes, for the description")
    }

    fail lines[later_at].error("the item area needs a column of text or codes")
  }

  form = Form {
    first: bind(first, columns, declared),
    continuation: bind(later, columns, declared),
    columns,
    description_column,
    is_table,
  }

  // A split item may need one line between two references.
  if not is_table and form.continuation.columns[description_column].lines() < 3 {
    fail model.boxes[description_column].error(
      "is the description, which needs at least 3 lines in all on this page"
    )
  }

  check_carried_totals(first, later)
  form
}

fn find_heading(lines: [Line], heading: Str) -> Size {
  lines.find_where(line => line.text.trim_end() == heading)
    else fail FormError { line: max(lines.size, 1), message: "the form has no {heading} page" }
}

fn check_columns(block: Block, other: Block) {
  claim if succeeds { has_no_name_twice(block) }

  for at, column in block.boxes {
    if has_box(block.boxes[..at], column.name) { fail column.error("is in the item area twice") }

    if not has_box(other.boxes, column.name) {
      fail column.error("is missing from the other page's item area")
    }
  }
}

spec fn has_no_name_twice(block: Block) -> Bool {
  every i in 0..block.boxes.size {
    every j in 0..i { block.boxes[i].name != block.boxes[j].name }
  }
}

// Each of the other blocks needs the same names as the model.
fn check_blocks(others: [Block], model: Block, declared: Map<Text, Field>) {
  proved require fields.are_keyed_by_name(declared)
  claim if succeeds { has_no_name_twice(model) }

  check_block(model, declared)
  for block in others {
    check_block(block, declared)
    check_has_names_of(block, model)
    check_has_names_of(model, block)
  }
}

fn check_block(block: Block, declared: Map<Text, Field>) {
  proved require fields.are_keyed_by_name(declared)
  claim if succeeds { has_no_name_twice(block) }

  for at, box in block.boxes {
    // A misspelled name is reported here, and not as missing from the other blocks.
    _ = read_column(box, declared)
    if has_box(block.boxes[..at], box.name) { fail box.error("is in its block twice") }
  }

  if not has_box(block.boxes, "item") {
    fail block.error("has no box [item], for the item's number")
  }
}

fn check_has_names_of(block: Block, other: Block) {
  for box in other.boxes {
    if not has_box(block.boxes, box.name) {
      fail block.error("has no box [{box.name}], though there's one on line {box.line}")
    }
  }
}

// A figure that's carried needs a box on each side of every page break.
fn check_carried_totals(first: Drawing, later: Drawing) {
  for box in first.boxes + later.boxes {
    (column, some("bf" | "cf")) = box.name.cut('.') else continue
    if not (has_box(first.boxes, "{column}.cf")
        and has_box(later.boxes, "{column}.bf")
        and has_box(later.boxes, "{column}.cf")) {
      fail box.error(
        "needs [{column}.cf] on both pages, and [{column}.bf] on the continuation page"
      )
    }
  }
}

fn has_box(boxes: [NamedBox], name: Str) -> Bool { boxes.any(box => box.name == name) }

fn read_column(box: NamedBox, declared: Map<Text, Field>) -> Column {
  proved require fields.are_keyed_by_name(declared)
  claim if succeeds { result.name() == box.name }

  if box.name == "item" { :item_number } else { :field(declared_field(box, declared)) }
}

fn declared_field(box: NamedBox, declared: Map<Text, Field>) -> Field {
  declared.get(box.name) else fail box.error("isn't declared with @text, @code or @number")
}

// The block's largest box of text, or if there's none, of codes. A tie goes to the first.
fn choose_description_column(columns: [Column], block: Block) -> Size? {
  claim if result is some(at) { at < columns.size and not columns[at].holds_figures() }

  for kind in [fields.Kind.text, fields.Kind.code] {
    areas = List.filled_by(columns.size, at => {
      if columns[at] is :field(field) and field.kind == kind {
        block.boxes[at].rect.width * block.boxes[at].rect.height
      } else {
        0
      }
    })

    if areas.any(area => area > 0) { return areas.find_max_by(area => area) }
  }

  none
}

fn bind(page: Drawing, columns: [Column], declared: Map<Text, Field>) -> Template {
  proved require fields.are_keyed_by_name(declared)
  proved require every i in 0..columns.size {
    every j in 0..i { columns[i].name() != columns[j].name() }
  }

  claim if succeeds {
    every slot in result.slots { is_bound_as_named(slot.name, slot.content, columns) }
  }

  // Every box and column is where it was drawn under that name.
  claim if succeeds {
    result.preprinted == page.preprinted
      and result.slots.size == page.boxes.size
      and every at, box in page.boxes {
        result.slots[at].name == box.name and result.slots[at].rect == box.rect
      }
  }

  claim if succeeds {
    result.columns.size == columns.size
      and every at, column in columns { is_drawn_as(result.columns[at], column.name(), page) }
  }

  Template {
    preprinted: page.preprinted,
    slots: page.boxes.map(box => Slot {
      name: box.name,
      rect: box.rect,
      content: read_content(box, columns, declared),
    }),
    columns: columns.map(column => find_column(page, column.name())),
  }
}

spec fn is_drawn_as(column: Stack, name: Str, page: Drawing) -> Bool {
  column.boxes.size == page.blocks.size and every at, block in page.blocks {
    any box in block.boxes { box.name == name and box.rect == column.boxes[at] }
  }
}

fn find_column(page: Drawing, name: Str) -> Stack {
  claim if succeeds { is_drawn_as(result, name, page) }

  boxes = page.blocks.map(block => find_box(block, name))
  first = boxes[0].rect
  for box in boxes {
    if box.rect.width != first.width or box.rect.height != first.height {
      fail box.error(
        "is {box.rect.width} wide and {box.rect.height} high, "
          + "but {first.width} wide and {first.height} high in this page's first block"
      )
    }
  }

  Stack(boxes.map(box => box.rect))
}

fn find_box(block: Block, name: Str) -> NamedBox {
  block.boxes.first_where(box => box.name == name) else panic("every block has every column")
}

fn read_content(box: NamedBox, columns: [Column], declared: Map<Text, Field>) -> Content {
  proved require fields.are_keyed_by_name(declared)
  claim if succeeds { is_bound_as_named(box.name, result, columns) }

  match box.name {
    "page" => :page_number
    "pages" => :page_count
    "items" => :item_count
    "item" => fail box.error("has to be in the item area")
    name if name.has('.') => read_total(box, columns)
    else => :field(declared_field(box, declared))
  }
}

fn read_total(box: NamedBox, columns: [Column]) -> Content {
  claim if succeeds { is_bound_as_named(box.name, result, columns) }

  (name, suffix) = box.name.cut('.')
  total = Total.all.first_where(each => suffix == each.suffix)
    else fail box.error("has a dot, so it should end in .bf, .cf or .total")

  for at, column in columns {
    if column is :field(field) and field.name == name and field.kind is :number(places) {
      return :total(total, at, places)
    }
  }

  fail box.error("can only add up a column of numbers in the item area")
}
