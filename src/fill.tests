import json
import unicode
import ./helpers { filled, previews, printed_lines }
import ./samples { widening_form }

const plain_form = """
  @code ref
  @text goods
  @code hs
  @first
  [ref ] [page]/[pages] [items]
  @items
  |[item]|[goods     ]|[hs  ]|
  |      |            |      |
  |      |            |      |
  @end
  @continuation
  [ref ] [page]
  @items
  :[item]:[hs]:[goods              ]:
  :      :    :                     :
  :      :    :                     :
  @end
  """

fn with_items(items: Str) -> List<Page> {
  filled(plain_form, `{"ref": "A 1", "items": [` + items + "]}")
}

test "a shipment with no items still has its first page" {
  expect with_items("").map(page => page.print) == ["A 1         1       1       0\n\n\n\n"]
}

test "an item that doesn't fit moves whole to a continuation sheet" {
  items =
    `{"goods": "Green tea in bags", "hs": "090210"}, {"goods": "Cups", "hs": ["6911", "6912"]}`
  expect previews(with_items(items)) == """
    A 1         1/      2       2
    |     1|Green tea in|090210|
    |      |bags        |      |
    |      |            |      |
    A 1         2
    :     2:6911:Cups                 :
    :      :6912:                     :
    :      :    :                     :
    """
}

test "an item that's taller than a sheet has references both ways" {
  items = `{"goods": "Green tea in bags of paper, packed in tins, lot AB-77/2 of the spring", "hs": "0902"}`
  expect previews(with_items(items)) == """
    A 1         1/      3       1
    |     1|Green tea in|0902  |
    |      |bags of     |      |
    |      |(see p.2)   |      |
    A 1         2
    :      :    :(item 1, from page 1):
    :      :    :paper, packed in     :
    :      :    :(continued on page 3):
    A 1         3
    :      :    :(item 1, from page 2):
    :      :    :tins, lot AB-77/2 of :
    :      :    :the spring           :
    """
}

test "a code that's too wide for every box that it could go in is refused" {
  expect with_items(
    `{"goods": "a\nb\nc", "hs": "1"}, {"goods": "Tea", "hs": "09 02"}`
  ) fails Refusal {
    place: "item 2, hs",
    problem: `"09 02" can't be split, and needs 5 columns, but its box on page 2 has 4`,
  }

  expect with_items(`{"goods": "lot 1234567890123456789012", "hs": "1"}`) fails Refusal {
    place: "item 1, goods",
    ..,
  }

  expect filled(plain_form, `{"ref": "ab cd e", "items": []}`) fails Refusal { place: "ref", .. }
}

test "an item is refused if the sheets are too short to split it over" {
  short_form = plain_form.replace(":      :    :                     :\n", "")
  expect filled(
    short_form,
    `{"ref": "A", "items": [{"goods": "a\nb\nc\nd", "hs": "1"}]}`,
  ) fails Refusal { place: "item 1", .. }
}

test "an item is refused if even the shortest reference doesn't fit" {
  narrow_form = "@text a\n@first\n@items\n[a]\n@end\n@continuation\n@items\n[a]\n\n\n@end"
  expect filled(narrow_form, `{"items": [{"a": "a\nb\nc\nd"}]}`) fails Refusal {
    place: "item 1, a",
    problem: `">p.3" can't be split, and needs 4 columns, but its box on page 2 has 3`,
  }
}

const totaled_form = """
  @text goods
  @number kg 1 optional
  @first
  @items
  [goods][kg   ]

  @end
  Out    [kg.cf] of [kg.total]
  @continuation
  In     [kg.bf]
  @items
  [goods][kg   ]


  @end
  Out    [kg.cf]
  """

test "totals are carried, and a split item counts once, on its first page" {
  shipment = `{"items": [{"goods": "Tea", "kg": 0.1}, {"goods": "a\nb\nc\nd", "kg": 0.2}, `
    + `{"goods": "Tare", "kg": -1}, {"goods": "Sample"}]}`
  expect previews(filled(totaled_form, shipment)) == """
    Tea        0.1

    Out        0.1 of       -0.7
    In         0.1
    a          0.2
    b
    >p.3
    Out        0.3
    In         0.3
    <p.2
    c
    d
    Out        0.3
    In         0.3
    Tare      -1.0
    Sample

    Out       -0.7
    """
}

test "totals are carried onto a sheet that has no items" {
  form = "@code seal\n{totaled_form} [seal]"
  shipment = `{"seal": "S-1", "items": [{"goods": "Tea", "kg": 2}]}`
  expect filled(form, shipment).map(page => page.preview) == [
    "Tea        2.0\n\nOut        2.0 of        2.0\n",
    "In         2.0\n\n\n\nOut        2.0 S-1\n",
  ]
}

test "a total that outgrows its box is refused" {
  shipment = `{"items": [{"goods": "a", "kg": 99999.9}, {"goods": "b", "kg": 0.1}]}`
  expect filled(totaled_form, shipment) fails Refusal { place: "kg.cf", .. }
}

// Characters that join their neighbors, or change how wide they are or where a line may break.
const odd_chars: List<Text> = [
  "a",
  "7",
  " ",
  "茶",
  "，",
  "\u{301}",
  "\u{200d}",
  "\u{fe0f}",
  "❤",
  "\u{1f3fd}",
  "\u{1f1e9}",
  "\u{1100}",
  "\u{1161}",
  "\u{d4e}",
  "\u{93e}",
  "\u{a0}",
]

type OddChar = Int where 0 <= it < 16
type OddText = List<OddChar> where 1 <= it.size <= 16

test "text of odd characters is printed in full inside its box, or refused for a reason" (
  chars: OddText,
) {
  goods = chars.map(at => odd_chars[at]).join("")
  page = "@items\n|[a]|\n{"|   |\n".repeat(15)}@end\n"
  shipment = "\{\"items\": [\{\"a\": {json.quote(goods)}}]}"
  printed = filled(
    "@text a optional\n@first\n{page}@continuation\n{page}",
    shipment,
  ) catch Refusal(refusal) {
    expect refusal.problem.ends_with("can't be printed")
      or refusal.problem.ends_with("on page 1 has 3")
    return
  }

  boxes = printed[0].preview.lines().map(line => line[1..line.size - 1])
  expect boxes.all(box => unicode.display_width(box) == 3)

  // A value that's all spaces is blank, even if they're no-break spaces.
  ink = if unicode.trim(goods).is_empty() { "" } else { goods.replace(" ", "") }
  expect boxes.join("").replace(" ", "") == ink
}

// Every character that Unicode calls a space.
const spaces = " \u{a0}\u{1680}\u{2000}\u{2001}\u{2002}\u{2003}\u{2004}\u{2005}\u{2006}\u{2007}\u{2008}\u{2009}\u{200a}\u{202f}\u{205f}\u{3000}"

fn print_of(goods: Str, code: Str) -> List<Text> {
  item = "\{\"goods\": {json.quote(goods)}, \"hs\": {json.quote(code)}}"
  with_items(item).map(page => page.print)
}

test "any space parts words as an ordinary one does, unless it's a no-break space" {
  space = each(spaces.char_list())
  if space is '\u{a0}' | '\u{2007}' | '\u{202f}' {
    expect print_of("weighing 25{space}kg", "1")[0].contains("25{space}kg")
    return
  }

  text = each("stainless bolts", "SN-001 SN-002", " a  b \n \nc", "茶 茶")
  expect print_of(text.replace(" ", "{space}"), "1") == print_of(text, "1")
  expect print_of("stainless{space}\u{301}bolts", "1") fails Refusal { place: "item 1, goods", .. }
}

test "a code loses any space at its ends, and none inside" {
  space = each(spaces.char_list())
  expect print_of("Tea", "{space}090210{space}") == print_of("Tea", "090210")
  expect print_of("Tea", "09{space}02")[0].contains("09{space}02")
}

test "an item with a code that's too wide for the first page starts page 2" {
  shipment = `{"items": [{"goods": "Tea", "kg": 1}, {"goods": "SN-2026-0044171-AB", "kg": 2}, `
    + `{"goods": "Rice", "kg": 4}]}`
  expect printed_lines(widening_form, shipment)
    == ["Tea 1 / 1", "1 / SN-2026-0044171-AB 2 / Rice 4 / 7"]
}

test "so does one with a figure that's too wide" {
  form = "@text a\n@number kg 0\n@first\n@items\n[a ] [kg]\n@end\n"
    + "@continuation\n@items\n[a ] [kg ]\n@end"
  expect printed_lines(form, `{"items": [{"a": "Coal", "kg": 12345}]}`) == ["", "Coal 12345"]
}

test "so does a split item whose reference is too wide for the first page" {
  form = "@text a\n@first\n@items\n[a]\n\n@end\n@continuation\n@items\n[a ]\n\n\n@end"
  expect printed_lines(form, `{"items": [{"a": "a\nb\nc\nd"}]}`)
    == ["", "a / b / >p.3", "<p.2 / c / d"]
}

test "a split item stays on the first page if its wide code doesn't land there" {
  shipment = `{"items": [{"goods": "a\nSN-2026-0044171-AB\nc\nd\ne", "kg": 1}]}`
  expect printed_lines(widening_form, shipment)[0] == "a 1 / (see p.2) / 1"
}

test "an item isn't moved unless a continuation sheet is wide enough for all of it" {
  expect with_items(`{"goods": "SN-2026-0044171-AB", "hs": "090210"}`) fails Refusal {
    place: "item 1, goods",
    problem: `"SN-2026-0044171-AB" can't be split, and needs 18 columns, `
      + "but its box on page 1 has 12",
  }
}

fn with_codes(text: Str, codes: [Str]) -> Text {
  "\{\"text\": {json.quote(text)}, \"codes\": [{codes.map(code => json.quote(code)).join(", ")}]}"
}

fn print_goods(text: Str, codes: [Str]) -> List<Text> {
  printed_lines(widening_form, `{"items": [{"kg": 1, "goods": ` + with_codes(text, codes) + "}]}")
}

test "a named code stays on one line, even if it has a space or a Chinese character" {
  expect print_goods("Red paints UN 1263 in drums", ["UN 1263"])
    == ["0", "0 / Red paints UN 1263 1 / in drums / 1"]
  expect print_goods("卡车运输车牌京A12345已经到达", ["京A12345"])
    == ["0", "0 / 卡车运输车牌京A12345 1 / 已经到达 / 1"]
}

test "text that names no codes wraps as plain text does" {
  expect print_goods("Red paints UN 1263 in drums", []) == ["Red paints UN 1 / 1263 in drums / 1"]
}

test "a named code stays whole above a reference, and in the note" {
  consignee = with_codes("Acme Ltd LS11  5PS Leeds UK", ["LS11 5PS"])
  shipment = `{"consignee": ` + consignee + `, "items": [{"goods": "Tea", "kg": 1}]}`
  expect printed_lines(widening_form, shipment) == [
    "Acme Ltd / (note 1, p.2) / Tea 1 / 1",
    "1 / Note 1 (consignee): / Acme Ltd LS11 5PS / Leeds UK / 1",
  ]
}

test "a named code that's too wide is moved or refused, as any other is" {
  expect print_goods("abcdefghijklmnopqrst", ["abc"]) == ["0", "0 / abcdefghijklmnopqrst 1 / 1"]
  expect print_goods("Lot abcdefghijklmnopqrstu", ["abcdefghijklmnopqrstu"]) fails Refusal {
    place: "item 1, goods",
    problem: `"abcdefghijklmnopqrstu" can't be split, and needs 21 columns, `
      + "but its box on page 1 has 14",
  }
}

test "a refusal names the value at fault, and any item" {
  paint = with_codes("Paint UN 1263", ["UN 1236"])
  shipment = `{"items": [{"goods": "Tea", "kg": 1}, {"kg": 2, "goods": ` + paint + "}]}"
  expect filled(widening_form, shipment) fails Refusal { place: "item 2, goods", .. }
  expect filled(
    widening_form,
    `{"consignee": "Acme\nLeeds\nimports2@acme-pumps.co.uk", "items": [{"goods": "Tea", "kg": 1}]}`,
  ) fails Refusal { place: "consignee", .. }
}

// Its description is 28 columns wide on both pages.
const goods_form = """
  @text goods
  @first
  @items
  |[goods                     ]|
  |                            |
  @end
  @continuation
  @items
  |[goods                     ]|
  |                            |
  |                            |
  @end
  """

fn goods_lines(goods: Str) -> List<Text> {
  printed_lines(goods_form, "\{\"items\": [\{\"goods\": {json.quote(goods)}}]}")
}

test "a code that's too wide is refused, however its accent is typed" {
  code = each("Ö", "O\u{308}") + "L-Wechselfilter/Hydraulik-Nord"
  expect goods_lines(code) fails Refusal {
    place: "item 1, goods",
    problem: "\"{code}\" can't be split, and needs 31 columns, but its box on page 1 has 28",
  }
}

test "half-width katakana end a word" {
  expect goods_lines("ｽﾃﾝﾚｽｺｳｾｲﾛｯｶｸﾎﾞﾙﾄM8ﾅｯﾄｵﾖﾋﾞﾜｯｼｬｰﾂｷ")
    == ["ｽﾃﾝﾚｽｺｳｾｲﾛｯｶｸﾎﾞﾙﾄM8ﾅｯﾄｵﾖﾋﾞﾜｯ / ｼｬｰﾂｷ"]
}

test "so does a mark that lengthens or repeats a Japanese letter" {
  japanese = each("モーター", "各々")
  word = each("1LE1003-1AA42-2AB4-Z-B02+F01", "Drehstromasynchronmaschinen")
  expect goods_lines("{japanese}{word}") == ["{japanese} / {word}"]
}

test "a code isn't split where such a mark was typed for its hyphen" {
  expect goods_lines("1LE1003ー1AA42ー2AB4ーZーB02+F01") fails Refusal {
    place: "item 1, goods",
    problem: `"1LE1003ー1AA42ー2AB4ーZーB02+F01" can't be split, and needs 32 columns, `
      + "but its box on page 1 has 28",
  }
}
