// Lays a shipment out on a form, and inks each of its pages.
part proofs/fill

import big { Integer }
import ./amounts { Balance }
import ./fields { Field }
import ./flow { Area, Areas, Entry, Part }
import ./form as forms { Column, Form, Slot, Template, Total }
import ./notes
import ./references
import ./sheet { Align, Imprint, Rect, Sheet, TooWide }
import ./shipment { Refusal, Shipment, Value, figure_in, whole_number }

// A page as it will look, and the characters that the printer adds to make it so.
pub data Page { preview: Text, print: Text }

type Layout {
  form: read Form,
  shipment: read Shipment,
  noted: List<Field>,                  // The field that each note holds.
  note_pages: List<Size>,              // The page on which each note starts.
  pages: List<List<Part>>,             // What goes in each page's item area.
  balances: Map<Size, List<Balance>>,  // For each column of numbers, each page's totals.
}
  claim are_by_page(@pages)
  claim every part in all_parts(@pages) { is_in_item_area(part, @form) }

  // The totals are those of the figures on the pages, and every item's figure is on just one.
  claim every at, column in @form.columns {
    if is_numbers(column) {
      @balances.get(at) is some(balances) and are_balances_of(balances, @pages, @shipment.items, at)
    }
  }

spec fn are_by_page(pages: [List<Part>]) -> Bool {
  pages.size >= 1 and every page, parts in pages {
    (every part in parts { part.page == page })
      and every at in 1..parts.size { flow.follows(parts[at], parts[at - 1]) }
  }
}

spec fn is_in_item_area(part: Part, form: Form) -> Bool {
  part.excerpts.size == form.columns.size
    and (every excerpt in part.excerpts { excerpt.lines.size <= part.height })
    and 0 <= top_row(part)
    and end_row(part) <= form.template(part.page).columns[0].height
}

// A part's rows, with those of its references, run from `top_row` up to `end_row`.
spec fn top_row(part: Part) -> Int {
  part.row - (if part.is_resumed { 1 } else { 0 })
}

spec fn end_row(part: Part) -> Int {
  part.row + part.height + (if part.is_continued { 1 } else { 0 })
}

spec fn is_numbers(column: Column) -> Bool { column is :field(field) and field.kind is :number(_) }

spec fn are_balances_of(
  balances: [Balance],
  pages: [List<Part>],
  items: [List<Value>],
  column: Int,
) -> Bool {
  balances.size == pages.size
    and (every page, balance in balances {
      balance.brought.value() == sum_on(pages[..page], items, column)
        and balance.carried.value() == sum_on(pages[..page + 1], items, column)
    })
    and sum_on(pages, items, column) == items.sum(item => figure_in(item, column))
}

// Adds up one column's figures on these pages.
spec fn sum_on(pages: [List<Part>], items: [List<Value>], column: Int) -> Int {
  all_parts(pages).sum(part => figure_on(part, items, column))
}

spec fn figure_on(part: Part, items: [List<Value>], column: Int) -> Int {
  if opens_item(part, items.size) { figure_in(items[part.entry], column) } else { 0 }
}

spec fn opens_item(part: Part, item_count: Int) -> Bool {
  part.entry < item_count and not part.is_resumed
}

spec fn all_parts(pages: [List<Part>]) -> [Part] { pages.flat_map(parts => parts) }

pub fn pages(form: Form, shipment: Shipment) -> List<Page> {
  proved require shipment.is_for(form)

  var layout = lay_out(form, shipment, notes.needed([form.first], shipment))

  // A continuation sheet's boxes only need notes if there is such a sheet.
  noted = notes.needed([form.first, form.continuation], shipment)
  if layout.pages.size > 1 and noted != layout.noted { layout = lay_out(form, shipment, noted) }

  List.filled_by(layout.pages.size, page => {
    sheet = layout.fill_page(page)
    Page { preview: sheet.preview(), print: sheet.print() }
  })
}

fn lay_out(form: Form, shipment: Shipment, take noted: List<Field>) -> Layout {
  proved require shipment.is_for(form)

  var entries = shipment.items.map(item => Entry { passages: item.map(value => value.passage()) })
  for at, field in noted { entries.push(notes.entry(at + 1, field, form, shipment)) }
  areas = Areas { first: item_area(form.first), continuation: item_area(form.continuation) }

  parts = flow.paginate(entries, areas) catch error {
    fail Refusal {
      place: subject(error.entry, shipment),
      problem: "it has to be split, which takes a continuation sheet with at least 3 item rows",
    }
  }

  note_pages = find_note_pages(parts, shipment.items.size)
  page_parts = group_by_page(parts)
  balances = balance_columns(form, shipment, page_parts, entries.size)
  Layout { form, shipment, noted, note_pages, pages: page_parts, balances }
}

fn find_note_pages(parts: [Part], item_count: Size) -> List<Size> {
  parts.filter_map(part => if part.entry >= item_count and not part.is_resumed {
    part.page
  } else {
    none
  })
}

// There's a first page even if nothing goes on it.
fn group_by_page(take parts: List<Part>) -> List<List<Part>> {
  proved require every at in 1..parts.size { flow.follows(parts[at], parts[at - 1]) }
  claim are_by_page(result) and all_parts(result) == old parts

  var page_parts: List<List<Part>> = [[]]
  for at, part in take parts {
    invariant are_by_page(page_parts) and all_parts(page_parts) == (old parts)[..at]
    invariant page_parts.size == if at == 0 { 1 } else { (old parts)[at - 1].page + 1 }
    invariant page_parts[page_parts.size - 1].last() == (old parts)[..at].last()

    page = part.page
    spec before = page_parts
    page_parts.grow_to(page + 1, [])
    proof empty_pages_add_nothing(before, page_parts)
    spec grown = page_parts
    page_parts[page].push(part)
    proof last_page_grows(grown, page_parts, (old parts)[at])
  }

  page_parts
}

fn balance_columns(
  form: Form,
  shipment: Shipment,
  page_parts: [List<Part>],
  entry_count: Size,
) -> Map<Size, List<Balance>> {
  proved require entry_count >= shipment.items.size
    and flow.runs_through(all_parts(page_parts), 0, entry_count)
  claim every at, column in form.columns {
    if is_numbers(column) {
      result.get(at) is some(balances) and are_balances_of(balances, page_parts, shipment.items, at)
    }
  }

  page_ends = count_items_so_far(page_parts, shipment.items.size)
  var balances = Map<Size, List<Balance>>()
  for at, column in form.columns {
    if column is :field(field) and field.kind is :number(_) {
      figures = shipment.figures(at)
      carried = amounts.carry(figures, page_ends)
      prove every page in 0..page_parts.size + 1 {
        items_on(page_parts[..page], shipment.items.size) <= figures.size
          and sum_on(page_parts[..page], shipment.items, at)
            == amounts.exact_sum(figures[..items_on(page_parts[..page], shipment.items.size)])
      } by {
        pages_hold_first_items(page_parts, page, entry_count, shipment.items, at, figures)
      }

      proof pages_hold_first_items(
        page_parts, page_parts.size, entry_count, shipment.items, at, figures,
      )
      prove amounts.exact_sum(figures) == shipment.items.sum(item => figure_in(item, at))
      prove are_balances_of(carried, page_parts, shipment.items, at)
      balances[at] = carried
    }
  }

  balances
}

// A split item counts on its first page, since that's where its figures are printed.
fn count_items_so_far(page_parts: [List<Part>], item_count: Size) -> List<Size> {
  claim result.size == page_parts.size
  claim every page, count in result { count == items_on(page_parts[..page + 1], item_count) }

  var counts = List<Size>(), counted = 0
  for page, parts in page_parts {
    invariant counted == items_on(page_parts[..page], item_count)

    prove all_parts(page_parts[..page + 1]) == all_parts(page_parts[..page]) + parts
    counted += parts.count(part => part.entry < item_count and not part.is_resumed)
    counts.push(counted)
  }

  counts
}

spec fn items_on(pages: [List<Part>], item_count: Int) -> Int {
  all_parts(pages).count(part => opens_item(part, item_count))
}

fn item_area(template: Template) -> Area {
  Area { rows: template.columns[0].height, widths: template.columns.map(column => column.width) }
}

fn subject(entry: Size, shipment: Shipment) -> Text {
  items = shipment.items.size
  if entry < items { "item {entry + 1}" } else { "note {entry - items + 1}" }
}

fn Layout.fill_page(self, page: Size) -> Sheet {
  proved require page < @pages.size
  spec template_due = @form.template(page)

  // All of the ink is in the boxes and columns of this page of the form. In the item area, it's on
  // the rows of this page's parts.
  claim if succeeds {
    result.preprinted == template_due.preprinted and every imprint in result.imprints {
      (any slot in template_due.slots { imprint.box == slot.rect })
        or any part in @pages[page] { is_on_rows_of(imprint, part, template_due) }
    }
  }

  // A box for a total shows the exact sum of the figures that it stands for.
  claim if succeeds {
    every slot in template_due.slots { @shows_total(result, slot, page) }
  }

  // Each part's lines are in their columns, on its rows.
  claim if succeeds {
    every part in @pages[page] { shows_part(result, part, template_due) }
  }

  template = @form.template(page)
  var sheet = Sheet(template.preprinted)
  @fill_slots(edit sheet, page)
  spec with_slots = sheet
  @fill_item_area(edit sheet, page)
  prove sheet.imprints == with_slots.imprints + sheet.added(with_slots)
  sheet
}

fn Layout.fill_slots(self, edit sheet: Sheet, page: Size) {
  spec slots = @form.template(page).slots
  proved require page < @pages.size
  proved require sheet.preprinted == @form.template(page).preprinted and sheet.imprints.size == 0
  claim sheet.preprinted == (old sheet).preprinted
  claim if succeeds {
    (every imprint in sheet.imprints {
      any slot in slots { imprint.box == slot.rect }
    }) and every slot in slots { @shows_total(sheet, slot, page) }
  }

  for at, slot in @form.template(page).slots {
    invariant sheet.preprinted == (old sheet).preprinted
    invariant every imprint in sheet.imprints {
      any done in 0..at { imprint.box == slots[done].rect }
    }

    invariant every done in 0..at { @shows_total(sheet, slots[done], page) }

    @fill_slot(edit sheet, slot, page) catch error { fail too_wide(slot.name, page, error) }
  }
}

fn Layout.fill_item_area(self, edit sheet: Sheet, page: Size) {
  spec template = @form.template(page)
  proved require page < @pages.size and every box in template.columns { sheet.is_free(box, 0) }
  claim sheet.extends(old sheet)
  claim if succeeds {
    (every imprint in sheet.added(old sheet) {
      any part in @pages[page] { is_on_rows_of(imprint, part, template) }
    }) and every part in @pages[page] { shows_part(sheet, part, template) }
  }

  for at, part in @pages[page] {
    invariant sheet.extends(old sheet)
    invariant every box in template.columns {
      sheet.is_free(box, if at == 0 { 0 } else { end_row(@pages[page][at - 1]) })
    }

    invariant every imprint in sheet.added(old sheet) {
      any placed in @pages[page] { is_on_rows_of(imprint, placed, template) }
    }

    invariant every done in 0..at { shows_part(sheet, @pages[page][done], template) }

    @fill_part(edit sheet, part)
  }
}

spec fn is_on_rows_of(imprint: Imprint, part: Part, template: Template) -> Bool {
  template.columns.has(imprint.box) and top_row(part) <= imprint.line < end_row(part)
}

spec fn shows_part(sheet: Sheet, part: Part, template: Template) -> Bool {
  part.excerpts.size == template.columns.size
    and every at, box in template.columns { sheet.shows(box, part.row, part.excerpts[at].lines) }
}

spec fn Layout.shows_total(self, sheet: Sheet, slot: Slot, page: Int) -> Bool {
  require 0 <= page < @pages.size

  if slot.content is :total(total, column, places) {
    any imprint in sheet.imprints {
      imprint.box == slot.rect
        and amounts.means(imprint.text.bytes, @total_due(total, column, page), places)
    }
  }
}

fn Layout.fill_slot(self, edit sheet: Sheet, slot: Slot, page: Size) {
  proved require @is_slot_on(slot, page) and slot.rect.height > 0 and sheet.is_free(slot.rect, 0)
  claim sheet.extends(old sheet)
    and every imprint in sheet.added(old sheet) { imprint.box == slot.rect }
  claim if succeeds { @shows_total(sheet, slot, page) }

  value = @slot_value(slot, page)
  passage = value.passage()
  box = slot.rect

  var lines = passage.excerpt(0, box.width, box.height).lines
  if notes.overflows(passage, box) {
    note =
      @noted.find_where(field => field.name == slot.name) else panic("what overflows has a note")
    lines[box.height - 1] = references.see_note(note + 1, @note_pages[note] + 1, box.width)
  }

  write_lines(edit sheet, box, 0, lines, value.align())
}

spec fn Layout.is_slot_on(self, slot: Slot, page: Int) -> Bool {
  0 <= page < @pages.size and forms.is_bound_as_named(slot.name, slot.content, @form.columns)
}

fn Layout.slot_value(self, slot: Slot, page: Size) -> Value {
  proved require @is_slot_on(slot, page)
  claim if slot.content is :total(total, column, places) {
    result is :number(amount, shown_places)
      and shown_places == places
      and amount.value() == @total_due(total, column, page)
  }

  match slot.content {
    :field(field) => @shipment.detail(field)
    :total(total, column, places) => :number(@figure(total, column, page), places)
    :page_number => whole_number(page + 1)
    :page_count => whole_number(@pages.size)
    :item_count => whole_number(@shipment.items.size)
  }
}

fn Layout.figure(self, total: Total, column: Size, page: Size) -> Integer {
  proved require column < @form.columns.size
    and is_numbers(@form.columns[column])
    and page < @pages.size
  claim result.value() == @total_due(total, column, page)

  balances = @balances.get(column) else panic("each column of numbers has balances")
  match total {
    :brought => balances[page].brought
    :carried => balances[page].carried
    :grand => balances[balances.size - 1].carried
  }
}

spec fn Layout.total_due(self, total: Total, column: Int, page: Int) -> Int {
  require 0 <= page < @pages.size

  match total {
    :brought => sum_on(@pages[..page], @shipment.items, column)
    :carried => sum_on(@pages[..page + 1], @shipment.items, column)
    :grand => @shipment.items.sum(item => figure_in(item, column))
  }
}

fn Layout.fill_part(self, edit sheet: Sheet, part: Part) {
  spec template = @form.template(part.page)
  proved require is_in_item_area(part, @form)
  proved require every box in template.columns { sheet.is_free(box, top_row(part)) }
  claim sheet.extends(old sheet)
  claim every imprint in sheet.added(old sheet) { is_on_rows_of(imprint, part, template) }
  claim if succeeds { shows_part(sheet, part, template) }

  for at, box in @form.template(part.page).columns {
    invariant sheet.extends(old sheet)
    invariant every imprint in sheet.added(old sheet) { is_on_rows_of(imprint, part, template) }
    invariant every later in at..template.columns.size {
      sheet.is_free(template.columns[later], top_row(part))
    }

    invariant every done in 0..at {
      sheet.shows(template.columns[done], part.row, part.excerpts[done].lines)
    }

    @fill_column(edit sheet, part, at, box) catch error {
      fail too_wide(
        "{subject(part.entry, @shipment)}, {@form.columns[at].name()}",
        part.page,
        error,
      )
    }
  }
}

fn Layout.fill_column(self, edit sheet: Sheet, part: Part, column: Size, box: Rect) {
  proved require column < part.excerpts.size and part.excerpts[column].lines.size <= part.height
  proved require sheet.is_free(box, top_row(part))
  claim sheet.extends(old sheet)
  claim every imprint in sheet.added(old sheet) {
    imprint.box == box and top_row(part) <= imprint.line < end_row(part)
  }

  claim if succeeds { sheet.shows(box, part.row, part.excerpts[column].lines) }

  page_number = part.page + 1
  has_references = column == @form.description_column
  if has_references and part.is_resumed {
    reference =
      references.continued_from(subject(part.entry, @shipment), page_number - 1, box.width)
    sheet.write(box, part.row - 1, reference, :left)
  }

  write_lines(edit sheet, box, part.row, part.excerpts[column].lines, @form.columns[column].align())
  if has_references and part.is_continued {
    reference = references.continued_on(page_number + 1, box.width)
    sheet.write(box, part.row + part.height, reference, :left)
  }
}

fn write_lines(edit sheet: Sheet, box: Rect, first_line: Size, lines: [Text], align: Align) {
  proved require sheet.is_free(box, first_line)
  claim sheet.extends(old sheet)
  claim every imprint in sheet.added(old sheet) {
    imprint.box == box and first_line <= imprint.line < first_line + lines.size
  }

  claim if succeeds { sheet.shows(box, first_line, lines) }

  for offset, line in lines {
    invariant sheet.extends(old sheet) and sheet.is_free(box, first_line + offset)
    invariant sheet.shows(box, first_line, lines[..offset])

    sheet.write(box, first_line + offset, line, align)
  }
}

fn too_wide(place: Str, page: Size, error: TooWide) -> Refusal {
  Refusal {
    place,
    problem: "\"{error.text}\" can't be split, and needs {error.needed} columns, "
      + "but its box on page {page + 1} has {error.width}",
  }
}
