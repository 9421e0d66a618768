const sample = """
  # A comment.
  @code ref
  @text marks optional
  @text goods
  @number kg 1
  @first
  [ref] [page] [pages] [items]
  @items
  [item] [marks] [goods  ] [kg        ]
  @end
  @continuation
  @items
  [kg        ] [goods  ] [marks] [item]
  @end
  """

fn mistake(text: Str) -> Text {
  _ = read(text) catch error { return "{error.line}: {error.message}" }
  "accepted"
}

test "each box is bound to what goes in it, whatever order the columns are in" {
  form = read(sample.replace("\n", each("\n", "\r\n")))
  reference = Field { name: "ref", kind: :code, is_optional: false }
  expect form.first.slots.map(slot => slot.content)
    == [:field(reference), :page_number, :page_count, :item_count]
  expect form.columns.map(column => column.name()) == ["kg", "goods", "marks", "item"]
  expect form.columns[2] == :field(Field { name: "marks", kind: :text, is_optional: true })
  expect form.first.columns.map(column => column.boxes[0].left) == [25, 15, 7, 0]
}

test "references go in the widest column of text, or else of codes" {
  expect read(sample).description_column == 1
  expect read(sample.replace("@text goods", "@code goods")).description_column == 2
  expect read(sample.replace("@text", "@code")).description_column == 1
  expect mistake("@first\n@items\n[item]\n@end\n@continuation\n@items\n[item]\n@end")
    == "5: the item area needs a column of text or codes"
}

test "a bad declaration is refused" {
  expect mistake("@date due\n" + sample)
    == "1: expected @text NAME, @code NAME, @number NAME PLACES or @first"
  expect mistake("@number net -1\n" + sample) == "1: a number has from 0 to 255 decimal places"
  expect mistake("@text page\n" + sample) == "1: the name page is built in"
  expect mistake("@text a.b\n" + sample) == "1: a name can only have letters, digits, - and _"
  expect mistake("@text ref\n" + sample) == "3: ref is declared twice"
}

test "a form needs both pages, with the same columns and known names" {
  expect mistake("") == "1: the form has no @first page"
  expect mistake("@first") == "1: the form has no @continuation page"
  expect mistake("@continuation\n@first") == "1: @continuation has to come after @first"
  expect mistake(sample.replace("[ref]", "[rfe]"))
    == "7: the box [rfe] isn't declared with @text, @code or @number"
  expect mistake(sample.replace("[ref]", "[item]"))
    == "7: the box [item] has to be in the item area"
  expect mistake(sample.replace("[item] ", ""))
    == "13: the box [item] is missing from the other page's item area"
  expect mistake(sample.replace("[item]", "[kg]")) == "9: the box [kg] is in the item area twice"
}

fn check_boxes(template: Template) {
  rects = template.slots.map(slot => slot.rect) + template.columns.flat_map(column => column.boxes)
  for at, rect in rects {
    expect not rects[..at].any(other => other.overlaps(rect))
    for row in template.preprinted[rect.top..rect.bottom()] {
      expect row[rect.left..rect.right()].all(cell => cell is :blank)
    }
  }
}

test "if a damaged form is accepted, its boxes are apart and on blank paper" {
  for at in 0..sample.size {
    for damage in ["", "\n", "[", "]", "茶", "\n@ ^^ ref\n", "\n@end\n"] {
      form = read(sample[..at] + damage + sample[at + 1..]) catch _ { continue }
      check_boxes(form.first)
      check_boxes(form.continuation)
    }
  }
}

test "a total needs a column of numbers, and a carried one needs all of its boxes" {
  expect mistake(sample.replace("[ref]", "[kg.total]")) == "accepted"
  expect mistake(sample.replace("[ref]", "[kg.sum]"))
    == "7: the box [kg.sum] has a dot, so it should end in .bf, .cf or .total"
  expect mistake(sample.replace("[ref]", "[goods.total]"))
    == "7: the box [goods.total] can only add up a column of numbers in the item area"
  expect mistake(sample.replace("[ref]", "[kg.cf]") + each("\n[kg.bf]", "\n[kg.cf]"))
    == "7: the box [kg.cf] needs [kg.cf] on both pages, and [kg.bf] on the continuation page"
}
