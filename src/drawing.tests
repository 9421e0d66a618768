fn drawn(text: Str) -> Drawing {
  read(
    Line { number: 0, text: "@first" },
    number_lines(text),
    is_table: not text.contains("@block"),
  )
}

fn mistake(text: Str) -> Text {
  _ = drawn(text) catch error { return "{error.line}: {error.message}" }
  "accepted"
}

fn measured(box: NamedBox) -> Text {
  "{box.name} {box.rect.width}x{box.rect.height} at {box.rect.left},{box.rect.top}"
}

// Puts a table's rows back together.
fn Drawing.columns(self) -> List<NamedBox> {
  var columns = @blocks[0].boxes
  for row in @blocks[1..] {
    for at, box in row.boxes {
      expect box.name == columns[at].name and is_directly_above(columns[at].rect, box.rect)
      columns[at].rect.height += box.rect.height
    }
  }

  columns
}

test "boxes are measured in cells, and rubbed off the paper" {
  drawing = drawn("""
    发货 [sender  ]|  | |
    @               ^^ origin
    @                  ^ urgent
         [        ]|
    @items
    |  |[  goods]|
    @^^ item
    |  |[       ]|

    @end

    """)
  expect drawing.boxes.map(measured)
    == ["sender 10x2 at 5,0", "origin 2x1 at 16,0", "urgent 1x1 at 19,0"]
  expect drawing.columns().map(measured) == ["item 2x3 at 1,2", "goods 9x3 at 4,2"]
  expect drawing.preprinted.map(row => cells.to_text(row))
    == ["发货           |  | |", "               |", "|  |         |", "|  |         |", ""]
}

test "one line of carets can mark several boxes" {
  expect drawn("@items\n|\n@^ a ^^ b\n@end").columns().map(measured)
    == ["a 1x1 at 1,0", "b 2x1 at 5,0"]
}

test "a badly drawn box is refused" {
  expect mistake("[a [b]") == "1: the [ in column 1 has no ]"
  expect mistake("[a] b]") == "1: the ] in column 6 has no ["
  expect mistake(each("[a ]\n[   ]", " [a]\n[ ]"))
    == "2: the box in column 1 has no name, and doesn't line up with one above it"
  expect mistake("\t[a]") == "1: U+0009 has no fixed width, so it can't be used in a drawing"
  expect mistake("[a ]\n@  ^^ b") == "2: the box [b] overlaps [a]"
  expect mistake("Date\n@  ^^ b") == `2: the box [b] would print over "e"`
  expect mistake("@ ^ b") == "1: there's no row above these carets"
}

test "a badly marked item area is refused" {
  expect mistake("\n") == "0: nothing is drawn on this page"
  expect mistake("@item") == "1: expected @items, @end, @block, or carets that point at a box"
  expect mistake("@items\n[a]") == "0: this page needs an item area, between @items and @end"
  expect mistake("@items\n[a]\n@end\n@items") == "4: a page has one @items, and then one @end"
  expect mistake("@items\n@end\n[a]") == "0: this page's item area has no columns"
  expect mistake("@items\n[a]\n----\n@end") == `2: the box [a] would print over "---"`
}

test "a box can't start on the second half of a wide character" {
  expect mistake("|茶   |\n@ ^^ a") == "2: the box [a] would print over half of a wide character"
  expect mistake("@items\n [a]\n茶\n@end")
    == "2: the box [a] would print over half of a wide character"
}

test "a box can't be partly in the item area" {
  page = each("[a]\n@items\n[ ][b]\n@end", "@items\n[b]\n[a]\n@end", "@items\n[a]\n@end\n[ ]")
  expect mistake(page).contains("the box [a] is in the item area, so it has to start")
}

test "a block runs to the next, and has its boxes on any of its rows" {
  drawing = drawn("""
    [top]
    @items
    @block
    Goods  [b]
    [a  ] No.
    [   ]
    @block
    -----
       [a]
    @^ b
    @end
    [foot]
    """)
  expect drawing.boxes.map(measured) == ["top 5x1 at 0,0", "foot 6x1 at 0,6"]
  expect drawing.blocks.map(block => block.boxes.map(measured).join("; "))
    == ["b 3x1 at 7,1; a 5x2 at 0,2", "b 1x1 at 1,5; a 3x1 at 3,5"]
}

test "blocks start right after @items, and stop at @end" {
  expect mistake("[a]\n@items\n{each("", "[b]", "@   ^ b")}\n@block\n[c]\n@end")
    == "2: a form with blocks needs @block right after @items, on both pages"
  expect mistake("@block\n@items") == "1: @block has to come between @items and @end"
  expect mistake("@items\n@block\n[a]\n@end\n@block")
    == "5: @block has to come between @items and @end"
}

test "a box can't cross a block's edge" {
  expect mistake("[a]\n@items\n@block\n[ ]\n@end") == "1: the box [a] crosses the edge of a block"
  expect mistake("@items\n@block\n[a]\n" + each("@block\n[ ]\n@end", "@end\n[ ]"))
    == "3: the box [a] crosses the edge of a block"
}
