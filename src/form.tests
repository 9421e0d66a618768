import ./samples { block_form }

const sample = """
  # A comment.
  @code ref
  @text marks optional
  @text goods
  @number kg 1
  @first
  [ref] [page] [pages] [items]
  @items
  [item] [marks] [goods  ] [kg        ]
  @end
  @continuation
  @items
  [kg        ] [goods  ] [marks] [item]
  @end
  """

fn mistake(text: Str) -> Text {
  _ = read(text) catch error { return "{error.line}: {error.message}" }
  "accepted"
}

test "each box is bound to what goes in it, whatever order the columns are in" {
  form = read(sample.replace("\n", each("\n", "\r\n")))
  reference = Field { name: "ref", kind: :code, is_optional: false }
  expect form.first.slots.map(slot => slot.content)
    == [:field(reference), :page_number, :page_count, :item_count]
  expect form.columns.map(column => column.name()) == ["kg", "goods", "marks", "item"]
  expect form.columns[2] == :field(Field { name: "marks", kind: :text, is_optional: true })
  expect form.first.columns.map(column => column.boxes[0].left) == [25, 15, 7, 0]
}

test "references go in the widest column of text, or else of codes" {
  expect read(sample).description_column == 1
  expect read(sample.replace("@text goods", "@code goods")).description_column == 2
  expect read(sample.replace("@text", "@code")).description_column == 1
  expect mistake("@first\n@items\n[item]\n@end\n@continuation\n@items\n[item]\n@end")
    == "5: the item area needs a column of text or codes"
}

test "a bad declaration is refused" {
  expect mistake("@date due\n" + sample)
    == "1: expected @text NAME, @code NAME, @number NAME PLACES or @first"
  expect mistake("@number net -1\n" + sample) == "1: a number has from 0 to 255 decimal places"
  expect mistake("@text page\n" + sample) == "1: the name page is built in"
  expect mistake("@text a.b\n" + sample) == "1: a name can only have letters, digits, - and _"
  expect mistake("@text ref\n" + sample) == "3: ref is declared twice"
}

test "a form needs both pages, with the same columns and known names" {
  expect mistake("") == "1: the form has no @first page"
  expect mistake("@first") == "1: the form has no @continuation page"
  expect mistake("@continuation\n@first") == "1: @continuation has to come after @first"
  expect mistake(sample.replace("[ref]", "[rfe]"))
    == "7: the box [rfe] isn't declared with @text, @code or @number"
  expect mistake(sample.replace("[ref]", "[item]"))
    == "7: the box [item] has to be in the item area"
  expect mistake(sample.replace("[item] ", ""))
    == "13: the box [item] is missing from the other page's item area"
  expect mistake(sample.replace("[item]", "[kg]")) == "9: the box [kg] is in the item area twice"
}

fn check_boxes(template: Template) {
  rects = template.slots.map(slot => slot.rect) + template.columns.flat_map(column => column.boxes)
  for at, rect in rects {
    expect not rects[..at].any(other => other.overlaps(rect))
    for row in template.preprinted[rect.top..rect.bottom()] {
      expect row[rect.left..rect.right()].all(cell => cell is :blank)
    }
  }
}

test "if a damaged form is accepted, its boxes are apart and on blank paper" {
  text = each(sample, block_form)
  for at in 0..text.size {
    for damage in ["", "\n", "[", "]", "茶", "\n@ ^^ ref\n", "\n@end\n", "\n@block\n"] {
      form = read(text[..at] + damage + text[at + 1..]) catch _ { continue }
      check_boxes(form.first)
      check_boxes(form.continuation)
    }
  }
}

test "a total needs a column of numbers, and a carried one needs all of its boxes" {
  expect mistake(sample.replace("[ref]", "[kg.total]")) == "accepted"
  expect mistake(sample.replace("[ref]", "[kg.sum]"))
    == "7: the box [kg.sum] has a dot, so it should end in .bf, .cf or .total"
  expect mistake(sample.replace("[ref]", "[goods.total]"))
    == "7: the box [goods.total] can only add up a column of numbers in the item area"
  expect mistake(sample.replace("[ref]", "[kg.cf]") + each("\n[kg.bf]", "\n[kg.cf]"))
    == "7: the box [kg.cf] needs [kg.cf] on both pages, and [kg.bf] on the continuation page"
}

// Changes one line of the form with blocks. Its last block is on lines 21 to 24.
fn with_line(number: Size, text: Str) -> Text {
  var lines = block_form.lines()
  lines[number - 1] = text
  lines.join("\n")
}

test "if one page has blocks, so does the other" {
  problem = "a form with blocks needs @block right after @items, on both pages"
  expect mistake(with_line(8, "")) == "7: {problem}"
  expect mistake(block_form.replace("@block\n|Goods                 |No    ", "|Goods  "))
    == "16: {problem}"
}

test "every block has the same names, once each" {
  expect mistake(with_line(23, "|[goods               ]|            |"))
    == "21: this block has no box [tariff], though there's one on line 19"
  expect mistake(with_line(9, "[consignee] [item]"))
    == "17: this block has no box [consignee], though there's one on line 9"
  expect mistake(with_line(22, "[item] [item]")) == "22: the box [item] is in its block twice"
  name = each("tarif", "page", "kg.cf")
  expect mistake(with_line(22, "[item] [{name}]"))
    == "22: the box [{name}] isn't declared with @text, @code or @number"
}

test "a block needs the item's number and a description" {
  expect mistake(block_form.replace("[item]", ""))
    == "17: this block has no box [item], for the item's number"
  expect mistake(with_line(25, "@block\n@end"))
    == "25: this block has no box [item], for the item's number"
  page = "@items\n@block\n[item]\n@end\n"
  expect mistake("@first\n{page}@continuation\n{page}")
    == "8: this block needs a box of text or codes, for the description"
}

test "a name's boxes have one size on a page, wherever they are" {
  expect mistake(with_line(24, "|                      |kg    [kg  ]|"))
    == "23: the box [goods] is 22 wide and 1 high, but 22 wide and 2 high in this page's first block"
  expect mistake(with_line(22, "[item ]"))
    == "22: the box [item] is 7 wide and 1 high, but 6 wide and 1 high in this page's first block"
  expect mistake(with_line(22, "[item]")) == "accepted"
}

// The first page's largest box is [c], which has no say.
fn with_blocks(blocks: Str) -> Text {
  "@text a\n@text b\n@code c\n@first\n@items\n@block\n[item] [a] [b] [c        ]\n@end\n"
    + "@continuation\n@items\n{blocks}@end"
}

fn description_in(text: Str) -> Text {
  form = read(text)
  form.columns[form.description_column].name()
}

test "the description is the largest box of text, or else of codes, and then the highest and leftmost" {
  taller = with_blocks("@block\n[item] [a  ] [b] [c     ]\n             [ ]\n".repeat(3))
  expect description_in(taller) == "b"
  expect description_in(taller.replace("@text", "@code")) == "c"
  expect description_in(with_blocks("@block\n[item] [c] [b]\n[a]\n".repeat(3))) == "b"
  turned = "@block\n[item] [b] [a] [c]\n" + "@block\n[a] [b] [c] [item]\n".repeat(2)
  expect description_in(with_blocks(turned)) == "b"
}

test "a continuation sheet's descriptions need three lines in all" {
  block = "@block\n[item] [a ] [b] [c]\n"
  expect mistake(with_blocks(each(block, block + block, block + "       [  ]\n")))
    == "12: the box [a] is the description, which needs at least 3 lines in all on this page"
  expect mistake(with_blocks(each(block.repeat(3), block + "       [  ]\n".repeat(2))))
    == "accepted"
}
