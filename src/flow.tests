fn areas_of(first_rows: Size, later_rows: Size, later_width: Size = 4) -> Areas {
  Areas {
    first: Area { blocks: first_rows, widths: [4], heights: [1] },
    continuation: Area { blocks: later_rows, widths: [later_width], heights: [1] },
    description_column: 0,
    is_table: true,
  }
}

// At a width of 4, each word takes a line.
fn entry_of(words: Size) -> Entry {
  Entry { passages: [wrap.prose(List.filled_by(words, at => "w{at.zero_pad(2)}").join(" "))] }
}

fn Part.row(self) -> Size { @first_block + @references_above() }
fn Part.height(self) -> Size { @blocks - @references_above() - @references_below() }

// Gives each part's entry and page, and the row and height of what's between its references.
fn plan(heights: [Size], areas: Areas) -> List<(Size, Size, Size, Size)> {
  paginate(heights.map(entry_of), areas)
    .map(part => (part.entry, part.page, part.row(), part.height()))
}

test "items fill a page exactly, and one that doesn't fit moves whole" {
  expect plan([], areas_of(5, 6)).is_empty()
  expect plan([2, 3], areas_of(5, 6)) == [(0, 0, 0, 2), (1, 0, 2, 3)]
  expect plan([2, 6, 0], areas_of(5, 6)) == [(0, 0, 0, 2), (1, 1, 0, 6), (2, 2, 0, 1)]
}

test "the first page is left empty rather than split an item that fits a sheet" {
  expect plan([6], areas_of(5, 6)) == [(0, 1, 0, 6)]
}

test "an item is measured by the columns of the page that it lands on" {
  expect plan([12], areas_of(5, 6, later_width: 7)) == [(0, 1, 0, 6)]
  expect plan([14], areas_of(5, 6, later_width: 7)) == [(0, 0, 0, 4), (0, 1, 1, 5)]
}

test "an item that's taller than a sheet is split, with rows for its references" {
  expect plan([2, 9, 1], areas_of(5, 6))
    == [(0, 0, 0, 2), (1, 0, 2, 2), (1, 1, 1, 4), (1, 2, 1, 3), (2, 2, 4, 1)]
  expect plan([4, 7], areas_of(5, 6)) == [(0, 0, 0, 4), (1, 1, 0, 5), (1, 2, 1, 2)]
}

test "a sheet that would hold only references is refused" {
  expect plan([1, 9], areas_of(5, each(1, 2))) fails NoRoom { entry: 1 }
}

type Height = Int where 1 <= it <= 20
type FirstRows = Int where 1 <= it <= 9
type LaterRows = Int where 3 <= it <= 9

// At a width of 4 or 5, each word takes a line. One of them may be 5 wide.
data Item { height: Height, wide_line: Height? }

fn Item.words(self) -> List<Text> {
  List.filled_by(@height, at => "w{at.zero_pad(if @wide_line == at + 1 { 4 } else { 2 })}")
}

// Deals out the lines one by one. Each is given as its page, its row and its text.
fn deal_lines(items: [Item], first_rows: Int, later: Area) -> List<(Int, Int, Text)> {
  var dealt = List<(Int, Int, Text)>(), page = 0, row = 0, rows = first_rows
  for item in items {
    words = item.words()
    room = if row + item.height <= rows { item.height } else { max(rows - row - 1, 0) }
    moves = page == 0
      and words[..room].any(word => word.size > 4)
      and words.all(word => word.size <= later.widths[0])

    for line, word in words {
      overflows = row + item.height - line > rows
      if (moves and line == 0) or (overflows and (item.height <= later.blocks or row + 2 > rows)) {
        page += 1
        row = if line == 0 { 0 } else { 1 }
        rows = later.blocks
      }

      dealt.push((page, row, word))
      row += 1
    }
  }

  dealt
}

test "every line lands where a simple model puts it" (
  items: List<Item>,
  first_rows: FirstRows,
  later_rows: LaterRows,
  widens: Bool,
) {
  areas = areas_of(first_rows, later_rows, later_width: if widens { 5 } else { 4 })
  entries = items.map(item => Entry { passages: [wrap.prose(item.words().join(" "))] })
  var placed = List<(Int, Int, Text)>()
  for part in paginate(entries, areas) {
    for at, line in part.excerpts[0].lines { placed.push((part.page, part.row() + at, line)) }
  }

  expect placed == deal_lines(items, first_rows, areas.continuation)
}

// Each entry is its lines of description and of codes, whose boxes are 2 lines and 1 line high.
// Gives each part's page, first block and number of blocks, and its lines of each.
fn plan_blocks(
  entries: [(Size, Size)],
  first_height: Size = 2,
) -> List<(Size, Size, Size, Int, Int)> {
  areas = Areas {
    first: Area { blocks: 1, widths: [4, 4], heights: [first_height, 1] },
    continuation: Area { blocks: 3, widths: [4, 4], heights: [2, 1] },
    description_column: 0,
    is_table: false,
  }

  both = entries.map(((text, codes)) => Entry {
    passages: entry_of(text).passages + entry_of(codes).passages,
  })

  paginate(both, areas).map(part => {
    (
      part.page,
      part.first_block,
      part.blocks,
      part.excerpts[0].lines.size,
      part.excerpts[1].lines.size,
    )
  })
}

test "an item takes as many blocks as its longest value needs, or else moves whole" {
  expect plan_blocks([(2, 1), (3, 1), (0, 0)])
    == [(0, 0, 1, 2, 1), (1, 0, 2, 3, 1), (1, 2, 1, 0, 0)]
  expect plan_blocks([(1, 2), (6, 3)]) == [(1, 0, 2, 1, 2), (2, 0, 3, 6, 3)]
}

test "in blocks, a reference takes a line from the description alone" {
  expect plan_blocks([(7, 5)]) == [(0, 0, 1, 1, 1), (1, 0, 3, 4, 3), (2, 0, 2, 2, 1)]
  expect plan_blocks([(2, 4)]) == [(0, 0, 1, 1, 1), (1, 0, 3, 1, 3)]
}

test "a split item starts on the next page if only one line of description is free" {
  expect plan_blocks([(1, 4)], first_height: 1) == [(1, 0, 3, 1, 3), (2, 0, 1, 0, 1)]
}
