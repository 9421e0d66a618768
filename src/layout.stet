// Decides what goes on each page, and works out each page's totals.
part proofs/layout

import big { Integer }
import ./amounts { Balance }
import ./fields { Field }
import ./flow { Area, Areas, Entry, Part }
import ./form { Column, Form, Template, Total }
import ./notes
import ./shipment { Refusal, Shipment, Value, figure_in }
import ./wrap { Passage }

pub type Layout {
  pub readonly form: read Form,
  pub readonly shipment: read Shipment,
  pub readonly areas: Areas,
  pub readonly noted: List<Field>,       // The field that each note holds.
  pub readonly note_pages: List<Size>,   // The page on which each note starts.
  pub readonly pages: List<List<Part>>,  // What goes in each page's item area.
  balances: Map<Size, List<Balance>>,    // For each column of numbers, each page's totals.
  passages: Map<Text, Passage>,          // Each detail, made once since every sheet may have it.
}
  claim every name, passage in @passages {
    @shipment.details.get(name) is some(value) and passage == value.passage()
  }

  claim are_by_page(@pages)
  claim are_areas_of(@areas, @form)
  claim every part in all_parts(@pages) { flow.is_inside_area(part, @areas) }
  claim @shipment.is_for(@form)

  // No block holds parts of two items or notes.
  claim every parts in @pages { share_no_block(parts) }

  // Each item is opened by just one part, and that one alone has its figures. So the figures that
  // count toward a page's totals are printed on that page, exactly.
  claim every index in 0..@shipment.items.size { count_openings(all_parts(@pages), index) == 1 }
  claim every part in all_parts(@pages) { has_figures_once(part, @form, @shipment.items.size) }
  claim every part in all_parts(@pages) {
    if opens_item(part, @shipment.items.size) { has_figures_of(part, @shipment.items[part.entry]) }
  }

  // Each value outside the item area has a box on one of the pages.
  claim every slot in @form.continuation.slots {
    if slot.content is :field(field) and @shipment.details.get(field.name) is some(value) {
      value is :blank or has_box_for(field, @form, @pages.size)
    }
  }

  // Each note starts on the page that its references name.
  claim @note_pages.size == @noted.size
  claim every note, page in @note_pages {
    any part in all_parts(@pages) { opens_note(part, note, page, @shipment.items.size) }
  }

  // The totals are those of the figures on the pages, and every item's figure is on just one.
  claim every at, column in @form.columns {
    if is_numbers(column) {
      @balances.get(at) is some(balances) and are_balances_of(balances, @pages, @shipment.items, at)
    }
  }

pub spec fn are_by_page(pages: [List<Part>]) -> Bool {
  pages.size >= 1 and every page, parts in pages {
    (every part in parts { part.page == page })
      and every at in 1..parts.size { flow.follows(parts[at], parts[at - 1]) }
  }
}

spec fn share_no_block(parts: [Part]) -> Bool {
  every i in 0..parts.size {
    every j in 0..i { parts[j].end_block() <= parts[i].first_block }
  }
}

spec fn count_openings(parts: [Part], entry: Int) -> Int {
  parts.count(part => part.entry == entry and not part.is_resumed)
}

spec fn has_box_for(field: Field, form: Form, page_count: Int) -> Bool {
  (any slot in form.first.slots { slot.content == :field(field) })
    or (page_count > 1 and any slot in form.continuation.slots { slot.content == :field(field) })
}

spec fn are_areas_of(areas: Areas, form: Form) -> Bool {
  is_area_of(areas.first, form.first)
    and is_area_of(areas.continuation, form.continuation)
    and areas.description_column == form.description_column
    and areas.is_table == form.is_table
}

spec fn is_area_of(area: Area, template: Template) -> Bool {
  area.widths.size == template.columns.size and every at, column in template.columns {
    area.blocks == column.boxes.size
      and area.widths[at] == column.width
      and area.heights[at] == column.height
  }
}

// Only an item's first part has figures, and each of those takes one line.
pub spec fn has_figures_once(part: Part, form: Form, item_count: Int) -> Bool {
  part.excerpts.size == form.columns.size and every at, column in form.columns {
    if column.holds_figures() {
      part.excerpts[at].lines.size <= if opens_item(part, item_count) { 1 } else { 0 }
    }
  }
}

pub spec fn is_numbers(column: Column) -> Bool {
  column is :field(field) and field.kind is :number(_)
}

spec fn are_balances_of(
  balances: [Balance],
  pages: [List<Part>],
  items: [List<Value>],
  column: Int,
) -> Bool {
  balances.size == pages.size
    and (every page, balance in balances {
      balance.brought.value() == sum_on(pages[..page], items, column)
        and balance.carried.value() == sum_on(pages[..page + 1], items, column)
    })
    and sum_on(pages, items, column) == items.sum(item => figure_in(item, column))
}

// Adds up one column's figures on these pages.
spec fn sum_on(pages: [List<Part>], items: [List<Value>], column: Int) -> Int {
  all_parts(pages).sum(part => figure_on(part, items, column))
}

spec fn figure_on(part: Part, items: [List<Value>], column: Int) -> Int {
  if opens_item(part, items.size) { figure_in(items[part.entry], column) } else { 0 }
}

pub spec fn opens_item(part: Part, item_count: Int) -> Bool {
  part.entry < item_count and not part.is_resumed
}

spec fn opens_note(part: Part, note: Int, page: Int, item_count: Int) -> Bool {
  part.entry == item_count + note and not part.is_resumed and part.page == page
}

spec fn all_parts(pages: [List<Part>]) -> [Part] { pages.flat_map(parts => parts) }

pub fn lay_out(form: Form, shipment: Shipment, take noted: List<Field>) -> Layout {
  proved require shipment.is_for(form)
  claim if succeeds {
    identical(result.form, form) and identical(result.shipment, shipment)
  }

  // Any shipment can be laid out on continuation sheets that have three lines of description.
  claim if fails {
    form.continuation.columns[form.description_column].lines() < 3
  }

  // Each of an item's values is in its own column, in full, however many pages that takes.
  claim if succeeds {
    every index, item in shipment.items {
      every column, value in item {
        value.passage()
          .is_broken_into(lines_of(result.pages, index, column), 0, value.passage().text.size)
      }
    }
  }

  // So is each note.
  claim if succeeds {
    every note, field in result.noted {
      flow.has_all_of(
        flow.parts_of(all_parts(result.pages), shipment.items.size + note),
        notes.entry(note + 1, field, form, shipment),
      )
    }
  }

  // An item is kept together if each of its values fits its column on a continuation sheet.
  claim if succeeds {
    every part in all_parts(result.pages) {
      if part.entry < shipment.items.size and every column, value in shipment.items[part.entry] {
        stack = form.continuation.columns[column]
        value.passage().excerpt(0, stack.width, stack.lines()).end == value.passage().text.size
      } {
        not part.is_resumed and not part.is_continued
      }
    }
  }

  entries = list_entries(form, shipment, noted)
  areas = Areas {
    first: item_area(form.first),
    continuation: item_area(form.continuation),
    description_column: form.description_column,
    is_table: form.is_table,
  }

  parts = flow.paginate(entries, areas) catch error {
    fail Refusal {
      place: noted_name(error.entry, shipment, noted) else subject(error.entry, shipment),
      problem: "it has to be split, which takes a continuation sheet with at least 3 item rows",
    }
  }

  // This restates what `paginate` claims of a split entry, in terms of its item's values.
  prove every part in parts {
    if part.entry < shipment.items.size and (part.is_resumed or part.is_continued) {
      any column, value in shipment.items[part.entry] {
        flow.overflows_sheet(value.passage(), column, areas)
      }
    }
  }

  prove every part in parts { has_figures_once(part, form, shipment.items.size) } by {
    figures_open_their_item(part, entries[part.entry], form, shipment.items.size)
  }

  prove every index in 0..shipment.items.size { count_openings(parts, index) == 1 } by {
    entries_open_once(parts, parts.size, entries.size, index)
  }

  note_pages = find_note_pages(parts, shipment.items.size, entries.size)
  page_parts =
    group_by_page(parts, min_pages: if needs_continuation(form, shipment) { 2 } else { 1 })
  prove every on_page in page_parts { share_no_block(on_page) } by {
    parts_move_down_the_page(on_page)
  }

  balances = balance_columns(form, shipment, page_parts, entries.size)

  var passages = Map<Text, Passage>()
  for name, value in shipment.details { passages[name] = value.passage() }
  Layout { form, shipment, areas, noted, note_pages, pages: page_parts, balances, passages }
}

fn list_entries(form: Form, shipment: Shipment, noted: [Field]) -> List<Entry> {
  proved require shipment.is_for(form)
  claim every index, entry in result { has_short_figures(entry, form, index < shipment.items.size) }

  var entries = shipment.items.map(item => Entry { passages: item.map(value => value.passage()) })
  for at, field in noted { entries.push(notes.entry(at + 1, field, form, shipment)) }
  entries
}

// An item's figures take a line at most, and a note has none.
spec fn has_short_figures(entry: Entry, form: Form, is_item: Bool) -> Bool {
  entry.passages.size == form.columns.size and every at, passage in entry.passages {
    if form.columns[at].holds_figures() {
      passage.text.is_empty() or (is_item and passage.is_one_line())
    }
  }
}

spec fn lines_of(pages: [List<Part>], entry: Int, column: Int) -> [Text] {
  flow.lines_in(flow.parts_of(all_parts(pages), entry), column)
}

pub spec fn has_figures_of(part: Part, item: [Value]) -> Bool {
  part.excerpts.size == item.size and every column, value in item {
    if value is :number(amount, places) {
      part.excerpts[column].lines is [line] and amounts.means(line.bytes, amount.value(), places)
    }
  }
}

fn find_note_pages(parts: [Part], item_count: Size, entry_count: Size) -> List<Size> {
  proved require entry_count >= item_count and flow.runs_through(parts, 0, entry_count)
  claim result.size == entry_count - item_count
  claim every note, page in result {
    any part in parts { opens_note(part, note, page, item_count) }
  }

  var note_pages = List<Size>()
  for at, part in parts {
    invariant note_pages.size
      == if at == 0 { 0 } else { max(parts[at - 1].entry + 1 - item_count, 0) }

    if part.entry >= item_count and not part.is_resumed { note_pages.push(part.page) }
  }

  note_pages
}

// Some value's only box is on the continuation page.
fn needs_continuation(form: Form, shipment: Shipment) -> Bool {
  form.continuation.slots.any(slot => {
    slot.content is :field(field)
      and shipment.detail(field) is not :blank
      and not form.first.slots.any(other => other.content == slot.content)
  })
}

fn group_by_page(take parts: List<Part>, min_pages: Size) -> List<List<Part>> {
  proved require every at in 1..parts.size { flow.follows(parts[at], parts[at - 1]) }
  claim are_by_page(result) and all_parts(result) == old parts and result.size >= min_pages

  var page_parts: List<List<Part>> = [[]]
  for at, part in take parts {
    invariant are_by_page(page_parts) and all_parts(page_parts) == (old parts)[..at]
    invariant page_parts.size == if at == 0 { 1 } else { (old parts)[at - 1].page + 1 }

    page = part.page
    spec before = page_parts
    page_parts.grow_to(page + 1, [])
    proof empty_pages_add_nothing(before, page_parts)
    spec grown = page_parts
    page_parts[page].push(part)
    proof last_page_grows(grown, page_parts, (old parts)[at])
  }

  page_parts.grow_to(min_pages, [])
  page_parts
}

fn balance_columns(
  form: Form,
  shipment: Shipment,
  page_parts: [List<Part>],
  entry_count: Size,
) -> Map<Size, List<Balance>> {
  proved require entry_count >= shipment.items.size
    and flow.runs_through(all_parts(page_parts), 0, entry_count)
  claim every at, column in form.columns {
    if is_numbers(column) {
      result.get(at) is some(balances) and are_balances_of(balances, page_parts, shipment.items, at)
    }
  }

  page_ends = count_items_so_far(page_parts, shipment.items.size)
  var balances = Map<Size, List<Balance>>()
  for at, column in form.columns {
    if column is :field(field) and field.kind is :number(_) {
      figures = shipment.figures(at)
      carried = amounts.carry(figures, page_ends)
      prove every page in 0..page_parts.size + 1 {
        items_on(page_parts[..page], shipment.items.size) <= figures.size
          and sum_on(page_parts[..page], shipment.items, at)
            == amounts.exact_sum(figures[..items_on(page_parts[..page], shipment.items.size)])
      } by {
        pages_hold_first_items(page_parts, page, entry_count, shipment.items, at, figures)
      }

      proof pages_hold_first_items(
        page_parts, page_parts.size, entry_count, shipment.items, at, figures,
      )
      prove amounts.exact_sum(figures) == shipment.items.sum(item => figure_in(item, at))
      prove are_balances_of(carried, page_parts, shipment.items, at)
      balances[at] = carried
    }
  }

  balances
}

// A split item counts on its first page, since that's where its figures are printed.
fn count_items_so_far(page_parts: [List<Part>], item_count: Size) -> List<Size> {
  claim result.size == page_parts.size
  claim every page, count in result { count == items_on(page_parts[..page + 1], item_count) }

  var counts = List<Size>(), counted = 0
  for page, parts in page_parts {
    invariant counted == items_on(page_parts[..page], item_count)

    counted += parts.count(part => part.entry < item_count and not part.is_resumed)
    counts.push(counted)
  }

  counts
}

spec fn items_on(pages: [List<Part>], item_count: Int) -> Int {
  all_parts(pages).count(part => opens_item(part, item_count))
}

fn item_area(template: Template) -> Area {
  Area {
    blocks: template.columns[0].boxes.size,
    widths: template.columns.map(column => column.width),
    heights: template.columns.map(column => column.height),
  }
}

pub fn Layout.passage_of(self, field: Field) -> read Passage {
  claim result == @shipment.detail(field).passage()

  @passages.get(field.name) else panic("a shipment has a value for each field of its form")
}

pub fn Layout.total(self, total: Total, column: Size, page: Size) -> Integer {
  proved require column < @form.columns.size
    and is_numbers(@form.columns[column])
    and page < @pages.size
  claim result.value() == @total_due(total, column, page)

  balances = @balances.get(column) else panic("each column of numbers has balances")
  match total {
    :brought => balances[page].brought
    :carried => balances[page].carried
    :grand => balances[balances.size - 1].carried
  }
}

pub spec fn Layout.total_due(self, total: Total, column: Int, page: Int) -> Int {
  require 0 <= page < @pages.size

  match total {
    :brought => sum_on(@pages[..page], @shipment.items, column)
    :carried => sum_on(@pages[..page + 1], @shipment.items, column)
    :grand => @shipment.items.sum(item => figure_in(item, column))
  }
}

pub fn subject(entry: Size, shipment: Shipment) -> Text {
  items = shipment.items.size
  if entry < items { "item {entry + 1}" } else { "note {entry - items + 1}" }
}

// If the entry is a note, names the field that it holds, since that's what the clerk wrote.
pub fn noted_name(entry: Size, shipment: Shipment, noted: [Field]) -> Text? {
  items = shipment.items.size
  if entry < items { none } else { noted[entry - items].name }
}
