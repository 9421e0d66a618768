import unicode

fn wrapped(passage: Passage, width: Size) -> Text {
  passage.excerpt(0, width, 9999).lines.join("|")
}

test "prose breaks at spaces, and at its own line breaks" {
  expect wrapped(prose("steel bolts and nuts"), 11) == "steel bolts|and nuts"
  expect wrapped(prose(" Acme \t Ltd\r\n\r\nLeeds\n"), 20) == "Acme Ltd|Leeds"
  expect prose(" \n").excerpt(0, 5, 3).lines.is_empty()
}

test "prose breaks at the spaces of other keyboards and word processors" {
  expect wrapped(prose("stainless\u{2003}bolts"), 12) == "stainless|bolts"
  expect wrapped(prose("SN-001\u{3000}SN-002\n\u{3000}\nSN-003"), 12) == "SN-001|SN-002|SN-003"
}

test "a no-break space holds two words together" {
  expect wrapped(prose("net 25\u{a0}kg"), 7) == "net|25\u{a0}kg"
}

test "an ordinary word is cut only if it's wider than a line" {
  expect wrapped(prose("of Polyethylene foam"), 8) == "of|Polyethy|lene|foam"
}

test "a word that looks like a code stays whole" {
  code = each("ab-cd-ef-7", "DEUTDEFFXXX", "ＡＢ－１２３４", "\u{1f3fd}AB-1234")
  expect wrapped(prose("no. {code} new"), 6) == "no.|{code}|new"
}

test "Chinese breaks between characters, but not in a code or before a comma" {
  expect wrapped(prose("不锈钢螺栓M8x40镀锌"), 7) == "不锈钢|螺栓|M8x40镀|锌"
  expect wrapped(prose("螺栓M8x40镀锌"), 9) == "螺栓M8x40|镀锌"
  expect wrapped(prose("葛\u{e0100}M8x40"), 5) == "葛\u{e0100}|M8x40"
  expect wrapped(prose("不锈钢，螺栓"), 6) == "不锈|钢，螺|栓"
}

test "an accent at the start of a code isn't left on a line by itself" {
  expect wrapped(prose("\u{301}\u{93e}7\u{d4e}茶"), 3) == "\u{301}\u{93e}7\u{d4e}|茶"
}

test "codes keep their spaces, and don't break at them" {
  expect wrapped(verbatim("7318 15  88\nmsku"), 3) == "7318 15  88|msku"
}

test "the rest of a passage can be wrapped to another width" {
  passage = prose("one two three four")
  opening = passage.excerpt(0, 5, 2)
  expect opening.lines == ["one", "two"]
  expect passage.excerpt(opening.end, 10, 2).lines == ["three four"]
}

table Word | text: Str {
  short    | "a"
  plain    | "bolts"
  long     | "Polyethylene"
  accented | "cafe\u{301}"
  chinese  | "不锈钢，螺栓"
  code     | "SN-4471/b"
  newline  | "\n"
}

type Width = Int where 2 <= it <= 20

test "only a code is too wide for its line, and no code is split" (
  words: List<Word>,
  width: Width,
) {
  lines = prose(words.map(word => word.text).join(" ")).excerpt(0, width, 9999).lines
  for line in lines {
    expect 0 < unicode.display_width(line) <= width or line == Word.code.text
  }

  expect lines.sum(line => line.count(Word.code.text)) == words.count(word => word is :code)
}

test "prose has the same words as its text" (text: Text) {
  var spaced = ""
  for char in text.trim_prefix("\u{feff}").chars {
    is_space = char is '\u{1680}' | '\u{2000}'..='\u{2006}' | '\u{2008}'..='\u{200a}' | '\u{205f}'
      | '\u{3000}'
    spaced.push_char(if is_space { ' ' } else { char })
  }

  expect prose(text).text.words().list() == spaced.words().list()
}
