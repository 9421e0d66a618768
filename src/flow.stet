// Decides where the pages break.
//
// An item area is dealt out in blocks, each with a box for every column. A table's blocks are its
// rows.
part proofs/flow

import ./cells
import ./references
import ./wrap { Excerpt, Passage }

// An item or a note, with a passage for each column of the item area.
pub data Entry { passages: List<Passage> }

// How many blocks an item area has, and the size of each column's box in them.
pub data Area { blocks: Size, widths: List<Size>, heights: List<Size> }
  where blocks >= 1 and heights.size == widths.size and every height in heights { height >= 1 }

// References are printed in `description_column`.
pub data Areas { first: Area, continuation: Area, description_column: Size, is_table: Bool }
  where first.widths.size == continuation.widths.size
    and description_column < first.widths.size
    and (not is_table or (has_rows(first) and has_rows(continuation)))

fn Area.lines(self, column: Size) -> Size { @blocks * @heights[column] }

fn has_rows(area: Area) -> Bool { area.heights.all(height => height == 1) }

fn Areas.on(self, page: Size) -> read Area {
  if page == 0 { @first } else { @continuation }
}

// How many lines a column has from `block` to the end of the page, beside that many references.
fn Areas.room(self, column: Size, page: Size, block: Size, reference_count: Size) -> Int {
  area = @on(page)
  (area.blocks - block) * area.heights[column] - @lines_lost(column, reference_count)
}

// A reference takes a whole row of a table. In a block, it only takes a line of its own column.
pub fn Areas.lines_lost(self, column: Size, reference_count: Size) -> Size {
  if @is_table or column == @description_column { reference_count } else { 0 }
}

// As much of an entry as goes on one page, where it takes `blocks` blocks from `first_block`. The
// first line of a resumed part, and the last of a continued part, is kept for a reference.
pub data Part {
  entry: Size,
  page: Size,
  first_block: Size,
  blocks: Size,
  excerpts: List<Excerpt>,
  is_resumed: Bool,
  is_continued: Bool,
}

pub fn Part.end_block(self) -> Int { @first_block + @blocks }

pub fn Part.references_above(self) -> Size {
  if @is_resumed { 1 } else { 0 }
}

pub fn Part.references_below(self) -> Size {
  if @is_continued { 1 } else { 0 }
}

// An entry has to be split, but a continuation sheet has no room for it beside its references.
pub data NoRoom { entry: Size }

pub fn paginate(entries: [Entry], areas: Areas) -> List<Part> {
  proved require every entry in entries { has_every_column(entry, areas) }

  claim if succeeds {
    every part in result { is_inside_area(part, areas) }
  }

  // Every entry is placed, in order, and no part overlaps another.
  claim if succeeds { runs_through(result, 0, entries.size) }

  // No line is too wide for the first page, if a continuation sheet is wide enough for its entry.
  claim if succeeds {
    every part in result {
      part.entry < entries.size
        and if part.page == 0 and is_wide_enough(areas.continuation, entries[part.entry]) {
          are_within(part.excerpts, areas.first.widths)
        }
    }
  }

  // An entry is kept together, unless it's too tall for a continuation sheet.
  claim if succeeds {
    every part in result {
      part.entry < entries.size
        and (is_whole(part, entries[part.entry]) or is_too_tall(entries[part.entry], areas))
    }
  }

  // Across its page breaks, each column of an entry has all of its text, once and in order.
  claim if succeeds {
    every index, entry in entries { has_all_of(parts_of(result, index), entry) }
  }

  // An entry's figures are on its first page, and no other.
  claim if succeeds {
    every part in result {
      part.entry < entries.size and has_its_figures(part, entries[part.entry])
    }
  }

  // It only fails for an entry that has to be split, over sheets that are too short for that.
  claim if fails NoRoom { entry } {
    entry < entries.size
      and not fits_one_sheet(entries[entry], areas)
      and is_too_short_to_split(areas)
  }

  var parts = List<Part>()
  for index, entry in entries {
    // Placing an entry adds no part to the earlier ones, so they stay complete.
    invariant every done in 0..index { has_all_of(parts_of(parts, done), entries[done]) }

    (page, block) = if parts.last() is some(last) { (last.page, last.end_block()) } else { (0, 0) }

    placed = place(entry, index, areas, page, block)
    prove every other in 0..index + 1 {
      parts_of(parts + placed, other)
        == if other == index { placed } else { parts_of(parts, other) }
    } by {
      parts_of_next_entry(parts, placed, index, other)
    }

    parts.append(placed)
  }

  parts
}

// Places an entry at the next free block, or else at the top of a new sheet.
fn place(entry: Entry, index: Size, areas: Areas, page: Size, block: Size) -> List<Part> {
  proved require has_every_column(entry, areas) and block <= areas.on(page).blocks

  claim if succeeds {
    every part in result { part.entry == index and is_inside_area(part, areas) }
  }

  claim if succeeds {
    runs_through(result, index, index + 1) and starts_after(result[0], page, block)
  }

  claim if fits_one_sheet(entry, areas) {
    succeeds and result.size == 1 and is_whole(result[0], entry)
  }

  claim if succeeds {
    has_all_of(result, entry) and every part in result { has_its_figures(part, entry) }
  }

  claim if succeeds {
    every part in result { is_whole(part, entry) or is_too_tall(entry, areas) }
  }

  claim if succeeds and is_wide_enough(areas.continuation, entry) {
    every part in result {
      part.page > 0 or are_within(part.excerpts, areas.first.widths)
    }
  }

  claim if fails NoRoom { entry: failed } { failed == index and is_too_short_to_split(areas) }

  starts_here = fits(entry, areas, page, block)
    or (not fits_one_sheet(entry, areas) and can_split(areas, page, block, 0))

  if starts_here {
    parts = pour(entry, index, areas, page, block)
    needs_wider_sheet = page == 0
      and not suits_first_page(parts[0], areas)
      and is_wide_enough(areas.continuation, entry)
    if not needs_wider_sheet { return parts }
  }

  pour(entry, index, areas, page + 1, 0)
}

// The part's lines, and any reference below them, are within the first page's columns.
fn suits_first_page(part: Part, areas: Areas) -> Bool {
  width = areas.first.widths[areas.description_column]
  are_within(part.excerpts, areas.first.widths)
    and (not part.is_continued or is_within(references.continued_on(2, width), width))
}

// There's room for one line of the entry, and the reference to the rest.
fn can_split(areas: Areas, page: Size, block: Size, references_above: Size) -> Bool {
  areas.room(areas.description_column, page, block, references_above) >= 2
}

spec fn is_too_short_to_split(areas: Areas) -> Bool {
  areas.continuation.blocks * areas.continuation.heights[areas.description_column] < 3
}

// Runs an entry over as many pages as it needs, from the given block.
fn pour(
  entry: Entry,
  index: Size,
  areas: Areas,
  first_page: Size,
  first_block: Size,
) -> List<Part> {
  proved require has_every_column(entry, areas) and first_block < areas.on(first_page).blocks

  claim if succeeds {
    every part in result { part.entry == index and is_inside_area(part, areas) }
  }

  claim if succeeds {
    runs_through(result, index, index + 1)
      and result[0].page == first_page
      and result[0].first_block == first_block
  }

  claim if fits(entry, areas, first_page, first_block) {
    succeeds and result.size == 1 and is_whole(result[0], entry)
  }

  claim if succeeds {
    has_all_of(result, entry) and every part in result { has_its_figures(part, entry) }
  }

  // An entry that has a continuation sheet to itself is only split if it's too tall for one.
  claim if succeeds and is_fresh_sheet(first_page, first_block) {
    every part in result { is_whole(part, entry) or is_too_tall(entry, areas) }
  }

  claim if fails NoRoom { entry: failed } {
    failed == index
      and (is_too_short_to_split(areas) or not can_split(areas, first_page, first_block, 0))
  }

  var parts = List<Part>(), starts = beginning(entry)
  loop {
    invariant if parts.is_empty() {
      every start in starts { start == 0 }
    }

    invariant if not parts.is_empty() and is_fresh_sheet(first_page, first_block) {
      is_too_tall(entry, areas)
    }

    invariant every part in parts { has_its_figures(part, entry) }
    invariant starts.size == entry.passages.size
    invariant every at, passage in entry.passages {
      if passage.is_one_line() and not parts.is_empty() { starts[at] == passage.text.size }
    }

    invariant every at, passage in entry.passages {
      passage.is_broken_into(lines_in(parts, at), 0, starts[at])
        and not passage.splits_code(starts[at])
    }

    is_resumed = not parts.is_empty()
    block = if is_resumed { 0 } else { first_block }
    part = next_part(entry, index, starts, areas, first_page + parts.size, block, is_resumed)
    prove every at, passage in entry.passages {
      passage.is_broken_into(lines_in(parts + [part], at), 0, part.excerpts[at].end)
    } by {
      wrap.excerpts_join(
        passage,
        lines_in(parts, at),
        part.excerpts[at].lines,
        starts[at],
        part.excerpts[at].end,
      )
    }

    starts = part.excerpts.map(excerpt => excerpt.end)
    is_last = not part.is_continued
    parts.push(part)
    if is_last { return parts }
  }
}

// Takes as much of the entry as the page has room for, from each column's byte in `starts`.
fn next_part(
  entry: Entry,
  index: Size,
  starts: [Size],
  areas: Areas,
  page: Size,
  block: Size,
  is_resumed: Bool,
) -> Part {
  proved require has_every_column(entry, areas) and starts.size == entry.passages.size
  proved require block < areas.on(page).blocks
  claim if succeeds {
    result.entry == index
      and result.page == page
      and result.first_block == block
      and result.is_resumed == is_resumed
  }

  claim if succeeds {
    is_inside_area(result, areas) and result.excerpts.size == entry.passages.size
  }

  claim if succeeds {
    every at, passage in entry.passages {
      excerpt = result.excerpts[at]
      (result.is_continued or excerpt.end == passage.text.size)
        and if not passage.splits_code(starts[at]) {
          passage.is_broken_into(excerpt.lines, starts[at], excerpt.end)
            and not passage.splits_code(excerpt.end)
        }
    }
  }

  claim if succeeds {
    every at, passage in entry.passages {
      starts[at] < passage.text.size
        or (result.excerpts[at].lines.is_empty() and result.excerpts[at].end == passage.text.size)
    }
  }

  // An entry's first part has its figures, and is all of it if there's room.
  spec is_first = not is_resumed and starts == beginning(entry)
  claim if is_first and succeeds { has_its_figures(result, entry) }
  claim if is_first and fits(entry, areas, page, block) { succeeds and is_whole(result, entry) }
  claim if is_first and succeeds and is_fresh_sheet(page, block) {
    is_whole(result, entry) or is_too_tall(entry, areas)
  }

  claim if fails NoRoom { entry: failed } {
    failed == index and not can_split(areas, page, block, if is_resumed { 1 } else { 0 })
  }

  above = if is_resumed { 1 } else { 0 }
  var excerpts = cut(entry, starts, areas, page, block, reference_count: above)
  is_continued = not reaches_end(excerpts, entry)
  if is_continued {
    if not can_split(areas, page, block, above) { fail NoRoom { entry: index } }
    excerpts = cut(entry, starts, areas, page, block, reference_count: above + 1)
  }

  blocks = if is_continued {
    areas.on(page).blocks - block
  } else {
    count_blocks(excerpts, areas, page, above)
  }

  Part { entry: index, page, first_block: block, blocks, excerpts, is_resumed, is_continued }
}

// As many as the longest excerpt needs. Even an entry that's all blank takes a block.
fn count_blocks(excerpts: [Excerpt], areas: Areas, page: Size, reference_count: Size) -> Size {
  spec heights = areas.on(page).heights
  proved require excerpts.size == heights.size
  claim result >= 1 and every at, excerpt in excerpts {
    excerpt.lines.size + areas.lines_lost(at, reference_count) <= result * heights[at]
  }

  claim result == 1 or any at, excerpt in excerpts {
    excerpt.lines.size + areas.lines_lost(at, reference_count) > (result - 1) * heights[at]
  }

  var blocks = 1
  for at, excerpt in excerpts {
    lines = excerpt.lines.size + areas.lines_lost(at, reference_count)
    blocks = max(blocks, lines.ceil_div(areas.on(page).heights[at]))
  }

  blocks
}

fn fits_one_sheet(entry: Entry, areas: Areas) -> Bool {
  proved require has_every_column(entry, areas)
  claim result == not is_too_tall(entry, areas)

  fits(entry, areas, page: 1, block: 0)
}

fn fits(entry: Entry, areas: Areas, page: Size, block: Size) -> Bool {
  block < areas.on(page).blocks
    and reaches_end(cut(entry, beginning(entry), areas, page, block, reference_count: 0), entry)
}

// However many pages the entry took, each of its lines would be within its column.
fn is_wide_enough(area: Area, entry: Entry) -> Bool {
  excerpts = List.filled_by(
    entry.passages.size,
    at => entry.passages[at].excerpt(0, area.widths[at], Size.largest()),
  )
  are_within(excerpts, area.widths)
}

fn are_within(excerpts: [Excerpt], widths: [Size]) -> Bool {
  every at, excerpt in excerpts { excerpt.lines.all(line => is_within(line, widths[at])) }
}

// This counts cells, as a sheet does when it refuses a line.
fn is_within(line: Str, width: Size) -> Bool { cells.from_text(line).size <= width }

fn beginning(entry: Entry) -> List<Size> { List.filled(entry.passages.size, 0) }

// Takes as many lines as each column has room for, beginning at its byte in `starts`.
fn cut(
  entry: Entry,
  starts: [Size],
  areas: Areas,
  page: Size,
  block: Size,
  reference_count: Size,
) -> List<Excerpt> {
  widths = areas.on(page).widths
  List.filled_by(
    entry.passages.size,
    at => entry.passages[at].excerpt(
      starts[at],
      widths[at],
      areas.room(at, page, block, reference_count),
    ),
  )
}

fn reaches_end(excerpts: [Excerpt], entry: Entry) -> Bool {
  every at, passage in entry.passages { excerpts[at].end == passage.text.size }
}

pub spec fn parts_of(parts: [Part], entry: Int) -> [Part] {
  parts.filter(part => part.entry == entry)
}

// One column's lines, from each of the parts in turn.
pub spec fn lines_in(parts: [Part], column: Int) -> [Text] {
  parts.flat_map(part => if part.excerpts.get(column) is some(excerpt) {
    excerpt.lines
  } else {
    []
  })
}

pub spec fn has_all_of(parts: [Part], entry: Entry) -> Bool {
  every at, passage in entry.passages {
    passage.is_broken_into(lines_in(parts, at), 0, passage.text.size)
  }
}

pub spec fn has_its_figures(part: Part, entry: Entry) -> Bool {
  part.excerpts.size == entry.passages.size and every at, passage in entry.passages {
    lines = part.excerpts[at].lines
    if passage.is_one_line() and not part.is_resumed {
      lines == [passage.text] and part.excerpts[at].end == passage.text.size
    } else if passage.is_one_line() or passage.text.is_empty() {
      lines.is_empty()
    } else {
      true
    }
  }
}

pub spec fn has_every_column(entry: Entry, areas: Areas) -> Bool {
  entry.passages.size == areas.first.widths.size
}

// The part's blocks are in the page's item area, and hold its lines and its references.
pub spec fn is_inside_area(part: Part, areas: Areas) -> Bool {
  area = areas.on(part.page)
  part.blocks >= 1
    and part.first_block + part.blocks <= area.blocks
    and part.excerpts.size == area.heights.size
    and every at, excerpt in part.excerpts {
      excerpt.lines.size + areas.lines_lost(at, part.references_above() + part.references_below())
        <= part.blocks * area.heights[at]
    }
}

spec fn is_too_tall(entry: Entry, areas: Areas) -> Bool {
  require has_every_column(entry, areas)

  any at, passage in entry.passages { overflows_sheet(passage, at, areas) }
}

// Wrapped to its column on a continuation sheet, the passage takes more lines than that has. Only
// claims call this, but it can't be a spec function, since `lay_out`'s proof has to look inside it.
pub fn overflows_sheet(passage: Passage, column: Size, areas: Areas) -> Bool {
  proved require column < areas.continuation.widths.size

  area = areas.continuation
  passage.excerpt(0, area.widths[column], area.lines(column)).end < passage.text.size
}

spec fn is_fresh_sheet(page: Int, block: Int) -> Bool { page > 0 and block == 0 }

spec fn is_whole(part: Part, entry: Entry) -> Bool {
  not part.is_resumed
    and not part.is_continued
    and part.excerpts.size == entry.passages.size
    and every at, passage in entry.passages { part.excerpts[at].end == passage.text.size }
}

// The parts are those of the entries from `first` up to `end`, each following the one before.
pub spec fn runs_through(parts: [Part], first: Int, end: Int) -> Bool {
  last = parts.last() else return first == end
  parts[0].entry == first
    and not parts[0].is_resumed
    and last.entry == end - 1
    and not last.is_continued
    and every at in 1..parts.size { follows(parts[at], parts[at - 1]) }
}

pub spec fn follows(part: Part, before: Part) -> Bool {
  part.is_resumed == before.is_continued
    and if before.is_continued {
      part.entry == before.entry and part.page == before.page + 1
    } else {
      part.entry == before.entry + 1 and starts_after(part, before.page, before.end_block())
    }
}

spec fn starts_after(part: Part, page: Int, block: Int) -> Bool {
  (part.page == page and part.first_block == block)
    or (part.page == page + 1 and part.first_block == 0)
}
