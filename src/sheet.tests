const box = Rect { top: 1, left: 1, width: 4, height: 2 }

fn blank_sheet() -> Sheet { Sheet("+Tea-+\n|    |\n|    |".lines().map(cells.from_text)) }

test "the print has the preview's added characters, in the same places" {
  var sheet = blank_sheet()
  sheet.write(box, 0, "茶e\u{301}", :left)
  sheet.write(box, 1, "12", :right)
  expect sheet.preview() == "+Tea-+\n|茶e\u{301} |\n|  12|\n"
  expect sheet.print() == "\n 茶e\u{301}\n   12\n"
}

test "text that's wider than its box is refused whole" {
  var sheet = blank_sheet()
  expect sheet.write(box, 0, each("12345", "绿茶1"), :left) fails TooWide { needed: 5, .. }
  expect sheet.print() == "\n\n\n"
}
