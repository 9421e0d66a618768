// Lemmas about which items are on which pages.
part of layout

proof fn empty_pages_add_nothing(before: [List<Part>], after: [List<Part>]) {
  require before.size <= after.size and after[..before.size] == before
  require every page in before.size..after.size { after[page].size == 0 }
  claim all_parts(after) == all_parts(before)

  if after.size > before.size { empty_pages_add_nothing(before, after[..after.size - 1]) }
}

proof fn last_page_grows(before: [List<Part>], after: [List<Part>], part: Part) {
  require before.size == after.size and before.size >= 1

  spec last = before.size - 1

  require after[..last] == before[..last] and after[last] == before[last] + [part]

  claim all_parts(after) == all_parts(before) + [part]
}

// The items that open on the first few pages are the first few of the shipment.
proof fn pages_hold_first_items(
  pages: [List<Part>],
  count: Int,
  entry_count: Int,
  items: [List<Value>],
  column: Int,
  figures: [Integer],
) {
  require 0 <= count <= pages.size
  require entry_count >= items.size and flow.runs_through(all_parts(pages), 0, entry_count)
  require figures.size == items.size
    and every at, item in items { figures[at].value() == figure_in(item, column) }

  spec opened = items_on(pages[..count], items.size)
  claim 0 <= opened <= items.size and (count < pages.size or opened == items.size)
  claim sum_on(pages[..count], items, column) == amounts.exact_sum(figures[..opened])

  parts = all_parts(pages)
  size = all_parts(pages[..count]).size
  prove parts[..size] == all_parts(pages[..count])
  parts_open_first_items(parts, size, entry_count, items, column, figures)
}

proof fn parts_open_first_items(
  parts: [Part],
  size: Int,
  entry_count: Int,
  items: [List<Value>],
  column: Int,
  figures: [Integer],
) {
  require 0 <= size <= parts.size and flow.runs_through(parts, 0, entry_count)
  require figures.size == items.size
    and every at, item in items { figures[at].value() == figure_in(item, column) }

  spec opened = if size == 0 { 0 } else { min(parts[size - 1].entry + 1, items.size) }
  claim parts[..size].count(part => opens_item(part, items.size)) == opened
  claim parts[..size].sum(part => figure_on(part, items, column))
    == amounts.exact_sum(figures[..opened])

  if size > 0 {
    parts_open_first_items(parts, size - 1, entry_count, items, column, figures)
  }
}

proof fn figures_open_their_item(part: Part, entry: Entry, form: Form, item_count: Int) {
  require flow.has_its_figures(part, entry), has_short_figures(entry, form, part.entry < item_count)
  claim has_figures_once(part, form, item_count)
}

proof fn parts_move_down_the_page(parts: [Part]) {
  require every at in 1..parts.size {
    flow.follows(parts[at], parts[at - 1]) and parts[at].page == parts[at - 1].page
  }

  claim share_no_block(parts)

  if parts.size > 0 { parts_move_down_the_page(parts[..parts.size - 1]) }
}

proof fn entries_open_once(parts: [Part], size: Int, entry_count: Int, entry: Int) {
  require 0 <= size <= parts.size and entry >= 0 and flow.runs_through(parts, 0, entry_count)
  claim count_openings(parts[..size], entry)
    == if size > 0 and entry <= parts[size - 1].entry { 1 } else { 0 }

  if size > 0 { entries_open_once(parts, size - 1, entry_count, entry) }
}
