// Fills forms that have a block of boxes for each item.
import ./fill { Page }
import ./helpers { filled }
import ./samples { block_form }
import ./shipment { Refusal }

const tea = `{"goods": "Tea", "tariff": "0902 10", "kg": 1}`
const rice = `{"goods": "Rice", "tariff": "1006 30", "kg": 2}`
const salt = `{"goods": "Salt", "tariff": "2501 00", "kg": 8}`

fn with_items(items: [Str], consignee: Str = "null", form_text: Str = block_form) -> List<Page> {
  filled(form_text, "\{\"consignee\": {consignee}, \"items\": [{items.join(", ")}]}")
}

// Gives a block's number, goods, tariff and weight, with a slash between the lines of its goods.
fn read_block(rows: [Str]) -> Text {
  goods = rows[1..].map(row => row[1..23].trim()).filter(line => not line.is_empty()).join(" / ")
  boxes: List<Str> = [rows[0][26..], goods, rows[1][24..], rows[2][26..]]
  boxes.map(box => box.trim_suffix("|").trim()).join("|")
}

// Gives a line for each page, with a semicolon between its blocks, and then what it carries.
fn printed(items: [Str], consignee: Str = "null") -> Text {
  var pages = List<Text>(), carried: Text? = none
  for page in with_items(items, consignee) {
    var rows = page.preview.lines()
    top = rows.remove(0).trim()
    if carried is some(brought) { expect top == brought }
    total = rows.remove(rows.size - 1).trim()
    pages.push("{rows.chunks(3).map(block => read_block(block)).join("; ")} = {total}")
    carried = total
  }

  pages.join("\n")
}

test "text runs on in the next block, and an item that doesn't fit the free ones moves whole" {
  bolts =
    `{"goods": "Hexagon bolts of stainless steel, part M8x40-A2/70", "tariff": "7318 15", "kg": 4}`
  expect printed([tea, rice, bolts, salt]) == """
    1|Tea|0902 10|1 = 1
    2|Rice|1006 30|2; ||| = 3
    3|Hexagon bolts of / stainless steel, part|7318 15|4; 3|M8x40-A2/70|| = 7
    4|Salt|2501 00|8; ||| = 15
    """
}

test "a split item has references in its description, and counts on its first page" {
  pump = `{"goods": "Pump\nShaft\nSeal\nGuard\nFrame\nGauge", "tariff": "8413 70", "kg": 5}`
  expect printed([pump]) == """
    1|Pump / (continued on page 2)|8413 70|5 = 5
    1|(item 1, from page 1) / Shaft||; 1|Seal / (continued on page 3)|| = 5
    1|(item 1, from page 2) / Guard||; 1|Frame / Gauge|| = 5
    """
}

test "a list of codes runs on too, and loses no line to a reference" {
  tools = `{"goods": "Tools", "tariff": ["8204 11", "8205 20", "8205 40"], "kg": 4}`
  expect printed([tea, rice, tools, salt]) == """
    1|Tea|0902 10|1 = 1
    2|Rice|1006 30|2; 3|Tools / (continued on page 3)|8204 11|4 = 7
    3|(item 3, from page 2)|8205 20|; 3||8205 40| = 7
    4|Salt|2501 00|8; ||| = 15
    """
}

test "the reference is on the page's last line of description, however short the text is" {
  pages = with_items([tea, `{"goods": "Tools", "tariff": ["a", "b", "c"], "kg": 4}`])
  expect pages[1].preview.trim_end() == """
          1
    |Goods                 |No         2|
    |Tools                 |a           |
    |                      |kg         4|
    |Goods                 |No         2|
    |                      |b           |
    |(continued on page 3) |kg          |
          5
    """
}

test "a note flows through the descriptions, with no number" {
  expect printed([tea, rice], consignee: `"Acme Ltd\nLeeds"`) == """
    1|Tea|0902 10|1 = 1
    2|Rice|1006 30|2; ||| = 3
    |Note 1 (consignee): / Acme Ltd||; |Leeds|| = 3
    """
  expect with_items([tea, rice], consignee: `"Acme Ltd\nLeeds"`)[0].print
    .starts_with("(see note 1, page 3)\n")
  expect printed([], consignee: `"a\nb\nc\nd"`) == """
    |Note 1 (consignee): / (continued on page 2)|| = 0
    |(note 1, from page 1) / a||; |b / (continued on page 3)|| = 0
    |(note 1, from page 2) / c||; |d|| = 0
    """
}

test "an item that's too wide for the first page's block starts page 2" {
  expect printed([`{"goods": "Bolts", "tariff": "7318 15 75", "kg": 3}`, tea]) == """
    ||| = 0
    1|Bolts|7318 15 75|3; 2|Tea|0902 10|1 = 4
    """
}

test "a code that's too wide for both pages' blocks is refused" {
  expect with_items([`{"goods": "Bolts", "tariff": "7318 15 75 00", "kg": 3}`]) fails Refusal {
    place: "item 1, tariff",
    problem: `"7318 15 75 00" can't be split, and needs 13 columns, but its box on page 1 has 9`,
  }
}

test "a named code isn't split between two blocks" {
  goods = `{"text": "Paint\nin steel drums of UN 1263", "codes": ["UN 1263"]}`
  expect printed([`{"kg": 1, "goods": ` + goods + "}"]) == """
    ||| = 0
    1|Paint / in steel drums of||1; 1|UN 1263|| = 1
    """
}

test "a split item is refused if its number is too wide for the next page's blocks" {
  form = "@text consignee optional\n@text a\n@first\n[consignee]\n@items\n"
    + "@block\n[a  ][item]\n".repeat(11)
    + "@end\n@continuation\n@items\n"
    + "@block\n[a  ]\n@    ^ item\n".repeat(3)
    + "@end"
  items = List.filled(9, `{"a": "a"}`[..]) + [`{"a": "a\nb\nc\nd"}`]
  expect with_items(items, form_text: form) fails Refusal {
    place: "item 10, item",
    problem: `"10" can't be split, and needs 2 columns, but its box on page 2 has 1`,
  }
}
