// Fills forms whose values overflow the boxes outside the item area.
import json
import ./helpers { filled, previews, printed_lines }
import ./samples { draw_box, widening_form }
import ./shipment { Refusal }

const noted_form = """
  @text sender optional
  @code seals optional
  @text goods
  @first
  [sender            ]|[seals ]
  [                  ]|[      ]
  @items
  |[goods              ]
  |
  |
  |
  @end
  @continuation
  [sender     ]
  @items
  :[goods              ]
  :
  :
  :
  @end
  """

test "values that just fill their boxes need no note" {
  shipment = `{"sender": "Acme\nLeeds", "seals": ["S 1", "S 2"], "items": []}`
  expect previews(filled(noted_form, shipment))
    == "Acme                |S 1\nLeeds               |S 2\n|\n|\n|\n|"
}

test "a box that overflows refers to a note with the whole value" {
  shipment = `{"sender": "Acme\nLeeds\nUK", "seals": ["S 1", "S 2", "S 3"], "items": []}`
  expect previews(filled(noted_form, shipment)) == """
    Acme                |S 1
    (see note 1, page 1)|(note 2)
    |Note 1 (sender):
    |Acme
    |Leeds
    |UK
    (note 1, p.1)
    :Note 2 (seals):
    :S 1
    :S 2
    :S 3
    """
}

test "a value that only overflows a continuation sheet's box gets a note" {
  shipment = `{"sender": "Acme\nLeeds", "items": [{"goods": "a\nb\nc\nd"}, {"goods": "e\nf"}]}`
  expect filled(noted_form, shipment).map(page => page.print) == [
    "Acme\nLeeds\n a\n b\n c\n d\n",
    "(note 1, p.3)\n e\n f\n\n\n",
    "(note 1, p.3)\n Note 1 (sender):\n Acme\n Leeds\n\n",
  ]
}

test "a long note runs over pages, and its reference names the first" {
  shipment = `{"sender": "a\nb\nc\nd\ne", "items": []}`
  expect filled(noted_form, shipment).map(page => page.print) == [
    "a\n(see note 1, page 1)\n Note 1 (sender):\n a\n b\n (continued on page 2)\n",
    "(note 1, p.1)\n (note 1, from page 1)\n c\n d\n e\n",
  ]
}

test "a value whose only box is on the continuation page gets such a sheet" {
  form = noted_form.replace("[sender            ]", "[seals             ]")
  expect filled(form, `{"sender": "Acme", "items": []}`).map(page => page.print)
    == ["\n\n\n\n\n\n", "Acme\n\n\n\n\n"]
  expect filled(form, `{"sender": "Acme\nLeeds", "items": []}`).map(page => page.print)
    == ["\n\n Note 1 (sender):\n Acme\n Leeds\n\n", "(note 1, p.1)\n\n\n\n\n"]
  expect previews(filled(form, `{"items": []}`))
    == "{" ".repeat(20)}|\n{" ".repeat(20)}|\n|\n|\n|\n|"
  shipment = `{"sender": "Acme", "items": [{"goods": "a\nb\nc\nd"}, {"goods": "e"}]}`
  expect filled(form, shipment)[1].print == "Acme\n e\n\n\n\n"
}

test "a note that's too wide for the first page starts page 2, and its reference says so" {
  shipment = `{"sender": "Acme\nLeeds\nimports2@acme-pumps.co.uk", "items": []}`
  form = noted_form.replace(":[goods              ]", ":[goods                  ]")
  expect printed_lines(form, shipment) == [
    "Acme / (see note 1, page 2)",
    "(note 1, p.2) / Note 1 (sender): / Acme / Leeds / imports2@acme-pumps.co.uk",
  ]
}

test "a code that's too wide for a box outside the item area isn't moved to a note" {
  shipment = `{"consignee": "SN-2026-0044171-AB", "items": []}`
  expect filled(widening_form, shipment) fails Refusal { place: "consignee", .. }
}

test "a code that's too wide for its note is refused" {
  shipment = `{"seals": ["a", "b", "one two three four five"], "items": []}`
  expect filled(noted_form, shipment) fails Refusal { place: "seals", .. }
}

test "a refusal in a note names the field that the note holds" {
  shipment = `{"sender": "Acme\nLeeds\nimports2@acme-pumps.co.uk", "items": [{"goods": "Tea"}]}`
  expect filled(noted_form, shipment) fails Refusal {
    place: "sender",
    problem: `"imports2@acme-pumps.co.uk" can't be split, and needs 25 columns, `
      + "but the space for its overflow on page 2 has 21",
  }
}

test "a note that the sheets are too short to split is refused under its field's name" {
  short_form = noted_form.replace(":\n:\n:\n", "")
  expect filled(short_form, `{"sender": "a\nb\nc\nd", "items": []}`) fails Refusal {
    place: "sender",
    ..,
  }
}

// A table whose only column is [g].
fn draw_area(width: Size, rows: Size) -> Text {
  "@items\n{draw_box("g", width)}\n{"\n".repeat(rows - 1)}@end\n"
}

// Gives the item area's lines, where a value overflows the box of the field with this name.
fn note_for(name: Str, width: Size) -> List<Text> {
  area = draw_area(width, rows: 25)
  form = "@text g\n@text {name}\n@first\n[{name}]\n{area}@continuation\n{area}"
  print = filled(form, "\{\"{name}\": \"x\\ny\", \"items\": []}")[0].print
  print.trim_end().lines()[1..].map(line => "{line}")
}

test "a note's heading leaves out a name that can't be fitted" {
  expect note_for("consignee2", 13) == ["Note 1", "(consignee2):", "x", "y"]
  expect note_for("consignee2", 12) == ["Note 1:", "x", "y"]
}

const name_chars: List<Text> = ["a", "B", "7", "_", "-", "é", "茶", "Ａ"]

type NameChar = Int where 0 <= it < 8
type Name = List<NameChar> where 1 <= it.size <= 16
type ColumnWidth = Int where 3 <= it <= 24

test "a note is printed whatever its field is called" (name: Name, width: ColumnWidth) {
  lines = note_for(name.map(at => name_chars[at]).join(""), width)
  expect lines.join("").replace(" ", "").starts_with("Note1")
  expect lines.join("\n").ends_with(":\nx\ny")
}

const pennine = `{"consignee": "Pennine Pumps Ltd, Leeds", "items": []}`

test "a narrow first page doesn't cut up a note's heading on page 2" {
  form = """
    @text consignee
    @text goods
    @first
    To [consignee    ]
    @items
    |[goods   ]|
    @end
    @continuation
    @items
    |[goods                                 ]|
    |                                        |
    @end
    """
  expect printed_lines(form, pennine)
    == ["(note 1, p.2)", "Note 1 (consignee): / Pennine Pumps Ltd, Leeds"]
}

test "a narrow first block doesn't cut up the heading above a list of codes on page 2" {
  form = """
    @code containers
    @text goods
    @first
    In [containers]
    @items
    @block
    [goods   ] [item]
    @end
    @continuation
    @items
    @block
    [goods                 ] [item]
    [                      ]
    [                      ]
    @end
    """
  expect printed_lines(form, `{"containers": ["MSKU 9070323", "TGHU 4102876"], "items": []}`)
    == ["(note 1)", "Note 1 (containers): / MSKU 9070323 / TGHU 4102876"]
}

test "a narrow continuation page doesn't cut up a note's heading on the first" {
  form = """
    @text consignee
    @text goods
    @first
    To [consignee    ]
    @items
    |[goods                 ]|
    |                        |
    @end
    @continuation
    @items
    |[goods   ]|
    |          |
    |          |
    @end
    """
  expect printed_lines(form, pennine)
    == ["(note 1, p.1) / Note 1 (consignee): / Pennine Pumps Ltd, Leeds"]
}

data Table { width: DescriptionWidth, rows: RowCount }
type DescriptionWidth = Int where 6 <= it <= 24
type RowCount = Int where 1 <= it <= 5
type ValueLines = Int where 2 <= it <= 5

// Gives each page's item area, or none if the shipment is refused.
fn item_areas(form_text: Str, shipment_json: Str) -> List<Text>? {
  filled_pages = filled(form_text, shipment_json) catch Refusal(_) { return none }
  filled_pages.map(page => page.print.lines()[1..].join("\n").replace("(note 1,", "(item 1,"))
}

test "a note is wrapped and placed just as an item with the same words is" (
  first: Table,
  later: Table,
  lines: ValueLines,
  is_code: Bool,
) {
  name = each("to", "consignee", "place_of_final_delivery", "荷受人の住所")
  top = "[{name} ]\n"
  form = "@text g\n@{if is_code { "code" } else { "text" }} {name} optional\n"
    + "@first\n{top}{draw_area(first.width, first.rows)}"
    + "@continuation\n{top}{draw_area(later.width, later.rows)}"
  words = List.filled_by(lines, at => "w{at}")
  value = if is_code { json.encode(words) } else { json.quote(words.join("\n")) }
  goods = json.quote("Note 1 ({name}):\n{words.join("\n")}")
  expect item_areas(form, "\{\"{name}\": {value}, \"items\": []}")
    == item_areas(form, "\{\"items\": [\{\"g\": {goods}}]}")
}
