// Lays a shipment out on a form, and inks each of its pages.
import big { Integer }
import ./amounts { Balance }
import ./fields { Field }
import ./flow { Area, Areas, Entry, Part }
import ./form { Form, Slot, Template, Total }
import ./notes
import ./references
import ./sheet { Align, Rect, Sheet, TooWide }
import ./shipment { Refusal, Shipment, Value, whole_number }

// A page as it will look, and the characters that the printer adds to make it so.
pub data Page { preview: Text, print: Text }

type Layout {
  form: read Form,
  shipment: read Shipment,
  noted: List<Field>,                          // The field that each note holds.
  note_pages: List<Size> = [],                 // The page on which each note starts.
  pages: List<List<Part>> = [[]],              // What goes in each page's item area.
  balances: Map<Size, List<Balance>> = Map(),  // For each column of numbers, each page's totals.
}

pub fn pages(form: Form, shipment: Shipment) -> List<Page> {
  proved require shipment.is_for(form)

  var layout = lay_out(form, shipment, notes.needed([form.first], shipment))

  // A continuation sheet's boxes only need notes if there is such a sheet.
  noted = notes.needed([form.first, form.continuation], shipment)
  if layout.pages.size > 1 and noted != layout.noted { layout = lay_out(form, shipment, noted) }

  List.filled_by(layout.pages.size, page => layout.fill_page(page))
}

fn lay_out(form: Form, shipment: Shipment, take noted: List<Field>) -> Layout {
  proved require shipment.is_for(form)

  var entries = shipment.items.map(item => Entry { passages: item.map(value => value.passage()) })
  for at, field in noted { entries.push(notes.entry(at + 1, field, form, shipment)) }
  areas = Areas { first: item_area(form.first), continuation: item_area(form.continuation) }

  var layout = Layout { form, shipment, noted }
  parts = flow.paginate(entries, areas) catch error {
    fail Refusal {
      place: layout.subject(error.entry),
      problem: "it has to be split, which takes a continuation sheet with at least 3 item rows",
    }
  }

  for part in take parts {
    page = part.page
    if part.entry >= shipment.items.size and not part.is_resumed { layout.note_pages.push(page) }
    layout.pages.grow_to(page + 1, [])
    layout.pages[page].push(part)
  }

  page_ends = count_items_so_far(layout.pages, shipment.items.size)
  for at, column in form.columns {
    if column is :field(field) and field.kind is :number(_) {
      layout.balances[at] = amounts.carry(shipment.figures(at), page_ends)
    }
  }

  layout
}

// A split item counts on its first page, since that's where its figures are printed.
fn count_items_so_far(page_parts: [List<Part>], item_count: Size) -> List<Size> {
  var counted = 0
  page_parts.map(parts => {
    counted += parts.count(part => part.entry < item_count and not part.is_resumed)
    counted
  })
}

fn item_area(template: Template) -> Area {
  Area { rows: template.columns[0].height, widths: template.columns.map(column => column.width) }
}

fn Layout.subject(self, entry: Size) -> Text {
  items = @shipment.items.size
  if entry < items { "item {entry + 1}" } else { "note {entry - items + 1}" }
}

fn Layout.fill_page(self, page: Size) -> Page {
  template = @form.template(page)
  var sheet = Sheet(template.preprinted)
  for slot in template.slots {
    @fill_slot(edit sheet, slot, page) catch error { fail too_wide(slot.name, page, error) }
  }

  for part in @pages[page] { @fill_part(edit sheet, part) }

  Page { preview: sheet.preview(), print: sheet.print() }
}

fn Layout.fill_slot(self, edit sheet: Sheet, slot: Slot, page: Size) {
  value = @slot_value(slot, page)
  passage = value.passage()
  box = slot.rect

  var lines = passage.excerpt(0, box.width, box.height).lines
  if notes.overflows(passage, box) {
    note =
      @noted.find_where(field => field.name == slot.name) else panic("what overflows has a note")
    lines[box.height - 1] = references.see_note(note + 1, @note_pages[note] + 1, box.width)
  }

  write_lines(edit sheet, box, 0, lines, value.align())
}

fn Layout.slot_value(self, slot: Slot, page: Size) -> Value {
  match slot.content {
    :field(field) => @shipment.detail(field)
    :total(total, column, places) => :number(@figure(total, column, page), places)
    :page_number => whole_number(page + 1)
    :page_count => whole_number(@pages.size)
    :item_count => whole_number(@shipment.items.size)
  }
}

fn Layout.figure(self, total: Total, column: Size, page: Size) -> Integer {
  balances = @balances.get(column) else panic("each column of numbers has balances")
  match total {
    :brought => balances[page].brought
    :carried => balances[page].carried
    :grand => balances[balances.size - 1].carried
  }
}

fn Layout.fill_part(self, edit sheet: Sheet, part: Part) {
  for at, box in @form.template(part.page).columns {
    column = @form.columns[at]
    {
      write_lines(edit sheet, box, part.row, part.excerpts[at].lines, column.align())
      if at == @form.description_column { @write_references(edit sheet, box, part) }
    } catch error {
      fail too_wide("{@subject(part.entry)}, {column.name()}", part.page, error)
    }
  }
}

fn Layout.write_references(self, edit sheet: Sheet, box: Rect, part: Part) {
  page_number = part.page + 1
  if part.is_resumed {
    reference = references.continued_from(@subject(part.entry), page_number - 1, box.width)
    sheet.write(box, part.row - 1, reference, :left)
  }

  if part.is_continued {
    reference = references.continued_on(page_number + 1, box.width)
    sheet.write(box, part.row + part.height, reference, :left)
  }
}

fn write_lines(edit sheet: Sheet, box: Rect, first_line: Size, lines: [Text], align: Align) {
  for offset, line in lines { sheet.write(box, first_line + offset, line, align) }
}

fn too_wide(place: Str, page: Size, error: TooWide) -> Refusal {
  Refusal {
    place,
    problem: "\"{error.text}\" can't be split, and needs {error.needed} columns, "
      + "but its box on page {page + 1} has {error.width}",
  }
}
