// Decides where the pages break.
import ./cells
import ./references
import ./wrap { Excerpt, Passage }

// An item or a note, with a passage for each column of the item area.
pub data Entry { passages: List<Passage> }

// The size of an item area, and of each of its columns.
pub data Area { rows: Size, widths: List<Size> } where rows >= 1

pub data Areas { first: Area, continuation: Area, reference_column: Size }
  where first.widths.size == continuation.widths.size and reference_column < first.widths.size

fn Areas.on(self, page: Size) -> read Area {
  if page == 0 { @first } else { @continuation }
}

// As much of an entry as goes on one page. Its lines take `height` rows of the item area, from
// `row`. The row above a resumed part, and the one below a continued part, is kept for a reference.
pub data Part {
  entry: Size,
  page: Size,
  row: Size,
  height: Size,
  excerpts: List<Excerpt>,
  is_resumed: Bool,
  is_continued: Bool,
}

// An entry has to be split, but a continuation sheet has no room for it beside its references.
pub data NoRoom { entry: Size }

pub fn paginate(entries: [Entry], areas: Areas) -> List<Part> {
  proved require every entry in entries { has_every_column(entry, areas) }

  claim if succeeds {
    every part in result { is_inside_area(part, areas) }
  }

  // Every entry is placed, in order, and no part overlaps another.
  claim if succeeds { runs_through(result, 0, entries.size) }

  // No line is too wide for the first page, if a continuation sheet is wide enough for its entry.
  claim if succeeds {
    every part in result {
      part.entry < entries.size
        and if part.page == 0 and is_wide_enough(areas.continuation, entries[part.entry]) {
          are_within(part.excerpts, areas.first.widths)
        }
    }
  }

  // An entry that fits on one sheet is kept together.
  claim if succeeds {
    every part in result {
      part.entry < entries.size
        and if fits_one_sheet(entries[part.entry], areas) { is_whole(part, entries[part.entry]) }
    }
  }

  // The same, from the side of a part that isn't whole: some column was too long for a sheet.
  claim if succeeds {
    every part in result {
      if part.is_resumed or part.is_continued {
        part.entry < entries.size and any at, passage in entries[part.entry].passages {
          passage.excerpt(0, areas.continuation.widths[at], areas.continuation.rows).end
            < passage.text.size
        }
      }
    }
  }

  // Across its page breaks, each column of an entry has all of its text, once and in order.
  claim if succeeds {
    every index, entry in entries { has_all_of(parts_of(result, index), entry) }
  }

  // An entry's figures are on its first page.
  claim if succeeds {
    every part in result {
      part.entry < entries.size and has_its_figures(part, entries[part.entry])
    }
  }

  // It only fails for an entry that has to be split, over sheets that are too short for that.
  claim if fails NoRoom { entry } {
    entry < entries.size
      and not fits_one_sheet(entries[entry], areas)
      and areas.continuation.rows < 3
  }

  var parts = List<Part>()
  for index, entry in entries {
    // Placing an entry adds no part to the earlier ones, so they stay complete.
    invariant every done in 0..index { has_all_of(parts_of(parts, done), entries[done]) }

    (page, row) = if parts.last() is some(last) {
      (last.page, last.row + last.height)
    } else {
      (0, 0)
    }

    placed = place(entry, index, areas, page, row)
    prove every other in 0..index + 1 {
      parts_of(parts + placed, other)
        == if other == index { placed } else { parts_of(parts, other) }
    } by {
      parts_of_next_entry(parts, placed, index, other)
    }

    parts.append(placed)
  }

  parts
}

// Places an entry at the next free row, or else at the top of a new sheet.
fn place(entry: Entry, index: Size, areas: Areas, page: Size, row: Size) -> List<Part> {
  proved require has_every_column(entry, areas)

  claim if succeeds {
    every part in result { part.entry == index and is_inside_area(part, areas) }
  }

  claim if succeeds {
    runs_through(result, index, index + 1) and starts_after(result[0], page, row)
  }

  claim if fits_one_sheet(entry, areas) {
    succeeds and result.size == 1 and is_whole(result[0], entry)
  }

  claim if succeeds {
    has_all_of(result, entry) and every part in result { has_its_figures(part, entry) }
  }

  claim if succeeds {
    every part in result {
      if part.is_resumed or part.is_continued {
        any at, passage in entry.passages {
          passage.excerpt(0, areas.continuation.widths[at], areas.continuation.rows).end
            < passage.text.size
        }
      }
    }
  }

  claim if succeeds and is_wide_enough(areas.continuation, entry) {
    every part in result {
      part.page > 0 or are_within(part.excerpts, areas.first.widths)
    }
  }

  claim if fails NoRoom { entry: failed } { failed == index and areas.continuation.rows < 3 }

  rows_left = areas.on(page).rows - row
  starts_here = fits(entry, areas.on(page).widths, rows_left)
    or (not fits_one_sheet(entry, areas) and rows_left >= min_split_rows)

  if starts_here {
    parts = pour(entry, index, areas, page, row)
    needs_wider_sheet = page == 0
      and not suits_first_page(parts[0], areas)
      and is_wide_enough(areas.continuation, entry)
    if not needs_wider_sheet { return parts }
  }

  pour(entry, index, areas, page + 1, 0)
}

// The part's lines, and any reference below them, are within the first page's columns.
fn suits_first_page(part: Part, areas: Areas) -> Bool {
  width = areas.first.widths[areas.reference_column]
  are_within(part.excerpts, areas.first.widths)
    and (not part.is_continued or is_within(references.continued_on(2, width), width))
}

// One line of the entry, and the reference to the rest.
const min_split_rows = 2

// Runs an entry over as many pages as it needs, from the given row.
fn pour(entry: Entry, index: Size, areas: Areas, first_page: Size, first_row: Size) -> List<Part> {
  proved require has_every_column(entry, areas)

  claim if succeeds {
    every part in result { part.entry == index and is_inside_area(part, areas) }
  }

  claim if succeeds {
    runs_through(result, index, index + 1)
      and result[0].page == first_page
      and result[0].row == first_row
  }

  claim if fits(entry, areas.on(first_page).widths, areas.on(first_page).rows - first_row) {
    succeeds and result.size == 1 and is_whole(result[0], entry)
  }

  claim if succeeds {
    has_all_of(result, entry) and every part in result { has_its_figures(part, entry) }
  }

  // `place` needs this for an entry that it moves without asking whether it fits one sheet.
  claim if succeeds {
    fits(entry, areas.on(first_page).widths, areas.on(first_page).rows - first_row) returns _
  }

  claim if fails NoRoom { entry: failed } {
    failed == index and (areas.continuation.rows < 3 or areas.on(first_page).rows - first_row < 2)
  }

  var parts = List<Part>(), starts = beginning(entry)
  loop {
    invariant if parts.is_empty() {
      every start in starts { start == 0 }
    }

    invariant parts.is_empty()
      or fits(entry, areas.on(first_page).widths, areas.on(first_page).rows - first_row) returns _
    invariant every part in parts { has_its_figures(part, entry) }
    invariant every at, passage in entry.passages {
      passage.is_broken_into(lines_in(parts, at), 0, starts[at])
        and not passage.splits_code(starts[at])
    }

    page = first_page + parts.size
    is_resumed = not parts.is_empty()
    row = if is_resumed { 1 } else { first_row }
    area = areas.on(page)
    rows_left = area.rows - row

    var excerpts = cut(entry, starts, area.widths, rows_left)
    is_continued = rows_left == 0 or not reaches_end(excerpts, entry)
    if is_continued {
      if rows_left < min_split_rows { fail NoRoom { entry: index } }
      excerpts = cut(entry, starts, area.widths, rows_left - 1)
    }

    height = max(1, excerpts.map(excerpt => excerpt.lines.size).max() else 0)
    part = Part { entry: index, page, row, height, excerpts, is_resumed, is_continued }
    prove every at, passage in entry.passages {
      passage.is_broken_into(lines_in(parts + [part], at), 0, part.excerpts[at].end)
    } by {
      wrap.excerpts_join(
        passage,
        lines_in(parts, at),
        part.excerpts[at].lines,
        starts[at],
        part.excerpts[at].end,
      )
    }

    starts = part.excerpts.map(excerpt => excerpt.end)
    parts.push(part)
    if not is_continued { return parts }
  }
}

fn fits_one_sheet(entry: Entry, areas: Areas) -> Bool {
  proved require has_every_column(entry, areas)

  // Each column, wrapped to its width on a continuation sheet, takes no more rows than that has.
  claim result == every at, passage in entry.passages {
    passage.excerpt(0, areas.continuation.widths[at], areas.continuation.rows).end
      == passage.text.size
  }

  fits(entry, areas.continuation.widths, areas.continuation.rows)
}

// Even an entry that's all blank takes a row.
fn fits(entry: Entry, widths: [Size], rows: Int) -> Bool {
  rows >= 1 and reaches_end(cut(entry, beginning(entry), widths, rows), entry)
}

// However many pages the entry took, each of its lines would be within its column.
fn is_wide_enough(area: Area, entry: Entry) -> Bool {
  are_within(cut(entry, beginning(entry), area.widths, Size.largest()), area.widths)
}

fn are_within(excerpts: [Excerpt], widths: [Size]) -> Bool {
  every at, excerpt in excerpts { excerpt.lines.all(line => is_within(line, widths[at])) }
}

// This counts cells, as a sheet does when it refuses a line.
fn is_within(line: Str, width: Size) -> Bool { cells.from_text(line).size <= width }

fn beginning(entry: Entry) -> List<Size> { List.filled(entry.passages.size, 0) }

// Takes up to `rows` lines from each column, beginning at its byte in `starts`.
fn cut(entry: Entry, starts: [Size], widths: [Size], rows: Size) -> List<Excerpt> {
  List.filled_by(
    entry.passages.size,
    at => entry.passages[at].excerpt(starts[at], widths[at], rows),
  )
}

fn reaches_end(excerpts: [Excerpt], entry: Entry) -> Bool {
  every at, passage in entry.passages { excerpts[at].end == passage.text.size }
}

pub spec fn parts_of(parts: [Part], entry: Int) -> [Part] {
  parts.filter(part => part.entry == entry)
}

// One column's lines, from each of the parts in turn.
pub spec fn lines_in(parts: [Part], column: Int) -> [Text] {
  parts.flat_map(part => if part.excerpts.get(column) is some(excerpt) {
    excerpt.lines
  } else {
    []
  })
}

pub spec fn has_all_of(parts: [Part], entry: Entry) -> Bool {
  every at, passage in entry.passages {
    passage.is_broken_into(lines_in(parts, at), 0, passage.text.size)
  }
}

pub spec fn has_its_figures(part: Part, entry: Entry) -> Bool {
  part.excerpts.size == entry.passages.size and every at, passage in entry.passages {
    if passage.is_one_line() and not part.is_resumed { part.excerpts[at].lines == [passage.text] }
  }
}

pub spec fn has_every_column(entry: Entry, areas: Areas) -> Bool {
  entry.passages.size == areas.first.widths.size
}

// The part's lines and its references are all within the page's item area.
pub spec fn is_inside_area(part: Part, areas: Areas) -> Bool {
  rows = if part.page == 0 { areas.first.rows } else { areas.continuation.rows }
  part.row >= (if part.is_resumed { 1 } else { 0 })
    and part.row + part.height + (if part.is_continued { 1 } else { 0 }) <= rows
    and every excerpt in part.excerpts { excerpt.lines.size <= part.height }
}

spec fn is_whole(part: Part, entry: Entry) -> Bool {
  not part.is_resumed
    and not part.is_continued
    and part.excerpts.size == entry.passages.size
    and every at, passage in entry.passages { part.excerpts[at].end == passage.text.size }
}

// The parts are those of the entries from `first` up to `end`, each following the one before.
pub spec fn runs_through(parts: [Part], first: Int, end: Int) -> Bool {
  last = parts.last() else return first == end
  parts[0].entry == first
    and not parts[0].is_resumed
    and last.entry == end - 1
    and not last.is_continued
    and every at in 1..parts.size { follows(parts[at], parts[at - 1]) }
}

pub spec fn follows(part: Part, before: Part) -> Bool {
  part.is_resumed == before.is_continued
    and if before.is_continued {
      part.entry == before.entry and part.page == before.page + 1
    } else {
      part.entry == before.entry + 1 and starts_after(part, before.page, before.row + before.height)
    }
}

spec fn starts_after(part: Part, page: Int, row: Int) -> Bool {
  (part.page == page and part.row == row) or (part.page == page + 1 and part.row == 0)
}

proof fn parts_of_next_entry(parts: [Part], placed: [Part], index: Int, other: Int) {
  require every part in parts { part.entry < index }
  require every part in placed { part.entry == index }
  claim parts_of(parts + placed, other)
    == if other == index { placed } else { parts_of(parts, other) }
}
