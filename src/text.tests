// Prints awkward text on a form: odd spaces and characters, named codes, accents and Japanese.
import json
import unicode
import ./helpers { filled, previews, printed_lines }
import ./samples { bare_form, plain_form, widening_form }
import ./shipment { Refusal }

fn with_codes(text: Str, codes: [Str]) -> Text {
  "\{\"text\": {json.quote(text)}, \"codes\": [{codes.map(code => json.quote(code)).join(", ")}]}"
}

// Writes a shipment of one item. `codes` are those that its goods name.
fn one_item(goods: Str, codes: [Str]? = none, hs: Str? = none, kg: Int? = none) -> Text {
  text = if codes is some(named) { with_codes(goods, named) } else { json.quote(goods) }
  var values = "\"goods\": {text}"
  if hs is some(code) { values.add(", \"hs\": {json.quote(code)}") }
  if kg is some(weight) { values.add(", \"kg\": {weight}") }
  "\{\"items\": [\{{values}}]}"
}

// Every character that Unicode calls a space.
const spaces = " \u{a0}\u{1680}\u{2000}\u{2001}\u{2002}\u{2003}\u{2004}\u{2005}\u{2006}\u{2007}\u{2008}\u{2009}\u{200a}\u{202f}\u{205f}\u{3000}"

test "any space parts words as an ordinary one does, unless it's a no-break space" {
  space = each(spaces.char_list())
  if space is '\u{a0}' | '\u{2007}' | '\u{202f}' {
    pages = filled(plain_form, one_item("weighing 25{space}kg", hs: "1"))
    expect pages[0].print.contains("25{space}kg")
    return
  }

  text = each("stainless bolts", "SN-001 SN-002", " a  b \n \nc", "茶 茶")
  expect filled(plain_form, one_item(text.replace(" ", "{space}"), hs: "1"))
    == filled(plain_form, one_item(text, hs: "1"))
  expect filled(plain_form, one_item("stainless{space}\u{301}bolts", hs: "1")) fails Refusal {
    place: "item 1, goods",
    ..,
  }
}

test "a code loses any space at its ends, and none inside" {
  space = each(spaces.char_list())
  expect filled(plain_form, one_item("Tea", hs: "{space}090210{space}"))
    == filled(plain_form, one_item("Tea", hs: "090210"))
  expect filled(plain_form, one_item("Tea", hs: "09{space}02"))[0].print.contains("09{space}02")
}

test "a line with only a no-break space isn't blank" {
  form = """
    @text to
    @text goods
    @first
    [to                  ]
    [                    ]
    @items
    [goods               ]



    @end
    @continuation
    @items
    [goods               ]




    @end
    """
  expect printed_lines(form, `{"to": "Acme\n\u00a0\nLeeds", "items": [{"goods": "Tea"}]}`)
    == ["Acme / (see note 1, page 2) / Tea", "Note 1 (to): / Acme / \u{a0} / Leeds"]
}

test "curly quotes, ×, ± and ° take one column each" {
  form = "@code size\n" + bare_form.replace("@first", "@first\n[size  ]|")
  expect previews(filled(form, `{"size": "“5×9±1°”", "items": [{"goods": "Tea"}]}`))
    == "“5×9±1°”|\nTea"
}

// Characters that join their neighbors, or change how wide they are or where a line may break.
const odd_chars: List<Text> = [
  "a",
  "7",
  " ",
  "茶",
  "，",
  "\u{301}",
  "\u{200d}",
  "\u{fe0f}",
  "❤",
  "\u{1f3fd}",
  "\u{1f1e9}",
  "\u{1100}",
  "\u{1161}",
  "\u{d4e}",
  "\u{93e}",
  "\u{a0}",
]

type OddChar = Int where 0 <= it < 16
type OddText = List<OddChar> where 1 <= it.size <= 16

test "text of odd characters is printed in full inside its box, or refused for a reason" (
  chars: OddText,
) {
  goods = chars.map(at => odd_chars[at]).join("")
  page = "@items\n|[a]|\n{"|   |\n".repeat(15)}@end\n"
  shipment = "\{\"items\": [\{\"a\": {json.quote(goods)}}]}"
  printed = filled(
    "@text a optional\n@first\n{page}@continuation\n{page}",
    shipment,
  ) catch Refusal(refusal) {
    expect refusal.problem.ends_with("can't be printed")
      or refusal.problem.ends_with("on page 1 has 3")
    return
  }

  boxes = printed[0].preview.lines().map(line => line[1..line.size - 1])
  expect boxes.all(box => unicode.display_width(box) == 3)

  // A value that's all spaces is blank, even if they're no-break spaces.
  ink = if unicode.trim(goods).is_empty() { "" } else { goods.replace(" ", "") }
  expect boxes.join("").replace(" ", "") == ink
}

test "a named code stays on one line, even if it has a space or a Chinese character" {
  expect printed_lines(widening_form, one_item("Red paints UN 1263 in drums", ["UN 1263"], kg: 1))
    == ["0", "0 / Red paints UN 1263 1 / in drums / 1"]
  expect printed_lines(widening_form, one_item("卡车运输车牌京A12345已经到达", ["京A12345"], kg: 1))
    == ["0", "0 / 卡车运输车牌京A12345 1 / 已经到达 / 1"]
}

test "text that names no codes wraps as plain text does" {
  expect printed_lines(widening_form, one_item("Red paints UN 1263 in drums", [], kg: 1))
    == ["Red paints UN 1 / 1263 in drums / 1"]
}

test "a named code stays whole above a reference, and in the note" {
  consignee = with_codes("Acme Ltd LS11  5PS Leeds UK", ["LS11 5PS"])
  shipment = `{"consignee": ` + consignee + `, "items": [{"goods": "Tea", "kg": 1}]}`
  expect printed_lines(widening_form, shipment) == [
    "Acme Ltd / (note 1, p.2) / Tea 1 / 1",
    "1 / Note 1 (consignee): / Acme Ltd LS11 5PS / Leeds UK / 1",
  ]
}

test "a named code that's too wide is moved or refused, as any other is" {
  expect printed_lines(widening_form, one_item("abcdefghijklmnopqrst", ["abc"], kg: 1))
    == ["0", "0 / abcdefghijklmnopqrst 1 / 1"]
  too_wide = one_item("Lot abcdefghijklmnopqrstu", ["abcdefghijklmnopqrstu"], kg: 1)
  expect filled(widening_form, too_wide) fails Refusal {
    place: "item 1, goods",
    problem: `"abcdefghijklmnopqrstu" can't be split, and needs 21 columns, `
      + "but its box on page 1 has 14",
  }
}

test "a named code doesn't match text whose accent is typed the other way" {
  expect filled(bare_form, one_item("Filter O\u{308}L 12", ["\u{d6}L 12"])) fails Refusal {
    place: "item 1, goods",
    problem: "the code \"\u{d6}L 12\" isn't in the text",
  }
}

test "a refusal over a code names the value that has it, and any item" {
  paint = with_codes("Paint UN 1263", ["UN 1236"])
  shipment = `{"items": [{"goods": "Tea", "kg": 1}, {"kg": 2, "goods": ` + paint + "}]}"
  expect filled(widening_form, shipment) fails Refusal { place: "item 2, goods", .. }
  expect filled(
    widening_form,
    `{"consignee": "Acme\nLeeds\nimports2@acme-pumps.co.uk", "items": [{"goods": "Tea", "kg": 1}]}`,
  ) fails Refusal { place: "consignee", .. }
}

// Its description is 28 columns wide on both pages.
const goods_form = """
  @text goods
  @first
  @items
  |[goods                     ]|
  |                            |
  @end
  @continuation
  @items
  |[goods                     ]|
  |                            |
  |                            |
  @end
  """

test "a code that's too wide is refused, however its accent is typed" {
  code = each("Ö", "O\u{308}") + "L-Wechselfilter/Hydraulik-Nord"
  expect printed_lines(goods_form, one_item(code)) fails Refusal {
    place: "item 1, goods",
    problem: "\"{code}\" can't be split, and needs 31 columns, but its box on page 1 has 28",
  }
}

test "half-width katakana end a word" {
  expect printed_lines(goods_form, one_item("ｽﾃﾝﾚｽｺｳｾｲﾛｯｶｸﾎﾞﾙﾄM8ﾅｯﾄｵﾖﾋﾞﾜｯｼｬｰﾂｷ"))
    == ["ｽﾃﾝﾚｽｺｳｾｲﾛｯｶｸﾎﾞﾙﾄM8ﾅｯﾄｵﾖﾋﾞﾜｯ / ｼｬｰﾂｷ"]
}

test "a mark that lengthens or repeats a Japanese letter ends a word" {
  japanese = each("モーター", "各々")
  word = each("1LE1003-1AA42-2AB4-Z-B02+F01", "Drehstromasynchronmaschinen")
  expect printed_lines(goods_form, one_item("{japanese}{word}")) == ["{japanese} / {word}"]
}

test "a code isn't split where ー was typed for its hyphen" {
  expect printed_lines(goods_form, one_item("1LE1003ー1AA42ー2AB4ーZーB02+F01")) fails Refusal {
    place: "item 1, goods",
    problem: `"1LE1003ー1AA42ー2AB4ーZーB02+F01" can't be split, and needs 32 columns, `
      + "but its box on page 1 has 28",
  }
}
