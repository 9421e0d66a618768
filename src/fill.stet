// Lays a shipment out on a form, and inks each of its pages.
part proofs/fill

import big { Integer }
import ./amounts { Balance }
import ./fields { Field }
import ./flow { Area, Areas, Entry, Part }
import ./form as forms { Column, Form, Slot, Template, Total }
import ./notes
import ./references
import ./sheet { Align, Rect, Sheet, TooWide }
import ./shipment { Refusal, Shipment, Value, figure_in, whole_number }

// A page as it will look, and the characters that the printer adds to make it so.
pub data Page { preview: Text, print: Text }

type Layout {
  form: read Form,
  shipment: read Shipment,
  noted: List<Field>,                  // The field that each note holds.
  note_pages: List<Size>,              // The page on which each note starts.
  pages: List<List<Part>>,             // What goes in each page's item area.
  balances: Map<Size, List<Balance>>,  // For each column of numbers, each page's totals.
}
  claim are_by_page(@pages)

  // The totals are those of the figures on the pages, and every item's figure is on just one.
  claim every at, column in @form.columns {
    if is_numbers(column) {
      @balances.get(at) is some(balances) and are_balances_of(balances, @pages, @shipment.items, at)
    }
  }

spec fn are_by_page(pages: [List<Part>]) -> Bool {
  pages.size >= 1 and every page, parts in pages {
    every part in parts { part.page == page }
  }
}

spec fn is_numbers(column: Column) -> Bool { column is :field(field) and field.kind is :number(_) }

spec fn are_balances_of(
  balances: [Balance],
  pages: [List<Part>],
  items: [List<Value>],
  column: Int,
) -> Bool {
  balances.size == pages.size
    and (every page, balance in balances {
      balance.brought.value() == sum_on(pages[..page], items, column)
        and balance.carried.value() == sum_on(pages[..page + 1], items, column)
    })
    and sum_on(pages, items, column) == items.sum(item => figure_in(item, column))
}

// Adds up one column's figures on these pages.
spec fn sum_on(pages: [List<Part>], items: [List<Value>], column: Int) -> Int {
  all_parts(pages).sum(part => figure_on(part, items, column))
}

spec fn figure_on(part: Part, items: [List<Value>], column: Int) -> Int {
  if opens_item(part, items.size) { figure_in(items[part.entry], column) } else { 0 }
}

spec fn opens_item(part: Part, item_count: Int) -> Bool {
  part.entry < item_count and not part.is_resumed
}

spec fn all_parts(pages: [List<Part>]) -> [Part] { pages.flat_map(parts => parts) }

pub fn pages(form: Form, shipment: Shipment) -> List<Page> {
  proved require shipment.is_for(form)

  var layout = lay_out(form, shipment, notes.needed([form.first], shipment))

  // A continuation sheet's boxes only need notes if there is such a sheet.
  noted = notes.needed([form.first, form.continuation], shipment)
  if layout.pages.size > 1 and noted != layout.noted { layout = lay_out(form, shipment, noted) }

  List.filled_by(layout.pages.size, page => layout.fill_page(page))
}

fn lay_out(form: Form, shipment: Shipment, take noted: List<Field>) -> Layout {
  proved require shipment.is_for(form)

  var entries = shipment.items.map(item => Entry { passages: item.map(value => value.passage()) })
  for at, field in noted { entries.push(notes.entry(at + 1, field, form, shipment)) }
  areas = Areas { first: item_area(form.first), continuation: item_area(form.continuation) }

  parts = flow.paginate(entries, areas) catch error {
    fail Refusal {
      place: subject(error.entry, shipment),
      problem: "it has to be split, which takes a continuation sheet with at least 3 item rows",
    }
  }

  note_pages = find_note_pages(parts, shipment.items.size)
  page_parts = group_by_page(parts)
  balances = balance_columns(form, shipment, page_parts, entries.size)
  Layout { form, shipment, noted, note_pages, pages: page_parts, balances }
}

fn find_note_pages(parts: [Part], item_count: Size) -> List<Size> {
  parts.filter_map(part => if part.entry >= item_count and not part.is_resumed {
    part.page
  } else {
    none
  })
}

// There's a first page even if nothing goes on it.
fn group_by_page(take parts: List<Part>) -> List<List<Part>> {
  proved require every at in 1..parts.size { flow.follows(parts[at], parts[at - 1]) }
  claim are_by_page(result) and all_parts(result) == old parts

  var page_parts: List<List<Part>> = [[]]
  for at, part in take parts {
    invariant are_by_page(page_parts) and all_parts(page_parts) == (old parts)[..at]
    invariant page_parts.size == if at == 0 { 1 } else { (old parts)[at - 1].page + 1 }

    page = part.page
    spec before = page_parts
    page_parts.grow_to(page + 1, [])
    proof empty_pages_add_nothing(before, page_parts)
    spec grown = page_parts
    page_parts[page].push(part)
    proof last_page_grows(grown, page_parts, (old parts)[at])
  }

  page_parts
}

fn balance_columns(
  form: Form,
  shipment: Shipment,
  page_parts: [List<Part>],
  entry_count: Size,
) -> Map<Size, List<Balance>> {
  proved require entry_count >= shipment.items.size
    and flow.runs_through(all_parts(page_parts), 0, entry_count)
  claim every at, column in form.columns {
    if is_numbers(column) {
      result.get(at) is some(balances) and are_balances_of(balances, page_parts, shipment.items, at)
    }
  }

  page_ends = count_items_so_far(page_parts, shipment.items.size)
  var balances = Map<Size, List<Balance>>()
  for at, column in form.columns {
    if column is :field(field) and field.kind is :number(_) {
      figures = shipment.figures(at)
      carried = amounts.carry(figures, page_ends)
      prove every page in 0..page_parts.size + 1 {
        items_on(page_parts[..page], shipment.items.size) <= figures.size
          and sum_on(page_parts[..page], shipment.items, at)
            == amounts.exact_sum(figures[..items_on(page_parts[..page], shipment.items.size)])
      } by {
        pages_hold_first_items(page_parts, page, entry_count, shipment.items, at, figures)
      }

      proof pages_hold_first_items(
        page_parts, page_parts.size, entry_count, shipment.items, at, figures,
      )
      prove amounts.exact_sum(figures) == shipment.items.sum(item => figure_in(item, at))
      prove are_balances_of(carried, page_parts, shipment.items, at)
      balances[at] = carried
    }
  }

  balances
}

// A split item counts on its first page, since that's where its figures are printed.
fn count_items_so_far(page_parts: [List<Part>], item_count: Size) -> List<Size> {
  claim result.size == page_parts.size
  claim every page, count in result { count == items_on(page_parts[..page + 1], item_count) }

  var counts = List<Size>(), counted = 0
  for page, parts in page_parts {
    invariant counted == items_on(page_parts[..page], item_count)

    prove all_parts(page_parts[..page + 1]) == all_parts(page_parts[..page]) + parts
    counted += parts.count(part => part.entry < item_count and not part.is_resumed)
    counts.push(counted)
  }

  counts
}

spec fn items_on(pages: [List<Part>], item_count: Int) -> Int {
  all_parts(pages).count(part => opens_item(part, item_count))
}

fn item_area(template: Template) -> Area {
  Area { rows: template.columns[0].height, widths: template.columns.map(column => column.width) }
}

fn subject(entry: Size, shipment: Shipment) -> Text {
  items = shipment.items.size
  if entry < items { "item {entry + 1}" } else { "note {entry - items + 1}" }
}

fn Layout.fill_page(self, page: Size) -> Page {
  proved require page < @pages.size

  template = @form.template(page)
  var sheet = Sheet(template.preprinted)
  for slot in template.slots {
    @fill_slot(edit sheet, slot, page) catch error { fail too_wide(slot.name, page, error) }
  }

  for part in @pages[page] { @fill_part(edit sheet, part) }

  Page { preview: sheet.preview(), print: sheet.print() }
}

fn Layout.fill_slot(self, edit sheet: Sheet, slot: Slot, page: Size) {
  proved require @is_slot_on(slot, page)

  value = @slot_value(slot, page)
  passage = value.passage()
  box = slot.rect

  var lines = passage.excerpt(0, box.width, box.height).lines
  if notes.overflows(passage, box) {
    note =
      @noted.find_where(field => field.name == slot.name) else panic("what overflows has a note")
    lines[box.height - 1] = references.see_note(note + 1, @note_pages[note] + 1, box.width)
  }

  write_lines(edit sheet, box, 0, lines, value.align())
}

spec fn Layout.is_slot_on(self, slot: Slot, page: Int) -> Bool {
  0 <= page < @pages.size and forms.is_bound_as_named(slot.name, slot.content, @form.columns)
}

fn Layout.slot_value(self, slot: Slot, page: Size) -> Value {
  proved require @is_slot_on(slot, page)
  claim if slot.content is :total(total, column, places) {
    result is :number(amount, shown_places)
      and shown_places == places
      and amount.value() == @total_due(total, column, page)
  }

  match slot.content {
    :field(field) => @shipment.detail(field)
    :total(total, column, places) => :number(@figure(total, column, page), places)
    :page_number => whole_number(page + 1)
    :page_count => whole_number(@pages.size)
    :item_count => whole_number(@shipment.items.size)
  }
}

fn Layout.figure(self, total: Total, column: Size, page: Size) -> Integer {
  proved require column < @form.columns.size
    and is_numbers(@form.columns[column])
    and page < @pages.size
  claim result.value() == @total_due(total, column, page)

  balances = @balances.get(column) else panic("each column of numbers has balances")
  match total {
    :brought => balances[page].brought
    :carried => balances[page].carried
    :grand => balances[balances.size - 1].carried
  }
}

spec fn Layout.total_due(self, total: Total, column: Int, page: Int) -> Int {
  require 0 <= page < @pages.size

  match total {
    :brought => sum_on(@pages[..page], @shipment.items, column)
    :carried => sum_on(@pages[..page + 1], @shipment.items, column)
    :grand => @shipment.items.sum(item => figure_in(item, column))
  }
}

fn Layout.fill_part(self, edit sheet: Sheet, part: Part) {
  for at, box in @form.template(part.page).columns {
    column = @form.columns[at]
    {
      write_lines(edit sheet, box, part.row, part.excerpts[at].lines, column.align())
      if at == @form.description_column { @write_references(edit sheet, box, part) }
    } catch error {
      fail too_wide("{subject(part.entry, @shipment)}, {column.name()}", part.page, error)
    }
  }
}

fn Layout.write_references(self, edit sheet: Sheet, box: Rect, part: Part) {
  page_number = part.page + 1
  if part.is_resumed {
    reference =
      references.continued_from(subject(part.entry, @shipment), page_number - 1, box.width)
    sheet.write(box, part.row - 1, reference, :left)
  }

  if part.is_continued {
    reference = references.continued_on(page_number + 1, box.width)
    sheet.write(box, part.row + part.height, reference, :left)
  }
}

fn write_lines(edit sheet: Sheet, box: Rect, first_line: Size, lines: [Text], align: Align) {
  for offset, line in lines { sheet.write(box, first_line + offset, line, align) }
}

fn too_wide(place: Str, page: Size, error: TooWide) -> Refusal {
  Refusal {
    place,
    problem: "\"{error.text}\" can't be split, and needs {error.needed} columns, "
      + "but its box on page {page + 1} has {error.width}",
  }
}
