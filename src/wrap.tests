import unicode

fn wrapped(passage: Passage, width: Size) -> Text {
  passage.excerpt(0, width, 9999).lines.join("|")
}

test "prose breaks at spaces, and at its own line breaks" {
  expect wrapped(prose("steel bolts and nuts"), 11) == "steel bolts|and nuts"
  expect wrapped(prose(" Acme \t Ltd\r\n\r\nLeeds\n"), 20) == "Acme Ltd|Leeds"
  expect prose(" \n").excerpt(0, 5, 3).lines.is_empty()
}

test "prose breaks at the spaces of other keyboards and word processors" {
  expect wrapped(prose("stainless\u{2003}bolts"), 12) == "stainless|bolts"
  expect wrapped(prose("SN-001\u{3000}SN-002\n\u{3000}\nSN-003"), 12) == "SN-001|SN-002|SN-003"
}

test "a no-break space holds two words together" {
  expect wrapped(prose("net 25\u{a0}kg"), 7) == "net|25\u{a0}kg"
}

test "an ordinary word is cut only if it's wider than a line" {
  expect wrapped(prose("of Polyethylene foam"), 8) == "of|Polyethy|lene|foam"
}

test "a word that looks like a code stays whole" {
  code = each("ab-cd-ef-7", "DEUTDEFFXXX", "ＡＢ－１２３４", "\u{1f3fd}AB-1234")
  expect wrapped(prose("no. {code} new"), 6) == "no.|{code}|new"
}

test "Chinese breaks between characters, but not in a code or before a comma" {
  expect wrapped(prose("不锈钢螺栓M8x40镀锌"), 7) == "不锈钢|螺栓|M8x40镀|锌"
  expect wrapped(prose("螺栓M8x40镀锌"), 9) == "螺栓M8x40|镀锌"
  expect wrapped(prose("葛\u{e0100}M8x40"), 5) == "葛\u{e0100}|M8x40"
  expect wrapped(prose("不锈钢，螺栓"), 6) == "不锈|钢，螺|栓"
}

test "an accent at the start of a code isn't left on a line by itself" {
  expect wrapped(prose("\u{301}\u{93e}7\u{d4e}茶"), 3) == "\u{301}\u{93e}7\u{d4e}|茶"
  expect wrapped(prose("\u{301}a7", ["7"]), 1) == "\u{301}a7"
}

test "codes keep their spaces, and don't break at them" {
  expect wrapped(verbatim("7318 15  88\nmsku"), 3) == "7318 15  88|msku"
}

test "the rest of a passage can be wrapped to another width" {
  passage = prose("one two three four")
  opening = passage.excerpt(0, 5, 2)
  expect opening.lines == ["one", "two"]
  expect passage.excerpt(opening.end, 10, 2).lines == ["three four"]
}

table Word | text: Str {
  short    | "a"
  plain    | "bolts"
  long     | "Polyethylene"
  accented | "cafe\u{301}"
  chinese  | "不锈钢，螺栓"
  code     | "SN-4471/b"
  newline  | "\n"
}

type Width = Int where 2 <= it <= 20

test "only a code is too wide for its line, and no code is split" (
  words: List<Word>,
  width: Width,
) {
  lines = prose(words.map(word => word.text).join(" ")).excerpt(0, width, 9999).lines
  for line in lines {
    expect 0 < unicode.display_width(line) <= width or line == Word.code.text
  }

  expect lines.sum(line => line.count(Word.code.text)) == words.count(word => word is :code)
}

test "prose has the same words as its text" (text: Text) {
  var spaced = ""
  for char in text.trim_prefix("\u{feff}").chars {
    is_space = char is '\u{1680}' | '\u{2000}'..='\u{2006}' | '\u{2008}'..='\u{200a}' | '\u{205f}'
      | '\u{3000}'
    spaced.push_char(if is_space { ' ' } else { char })
  }

  expect prose(text).text.words().list() == spaced.words().list()
}

test "no occurrence of a named code is split, even where two overlap" {
  expect wrapped(prose("a UN 1 b UN 1", ["UN 1"]), 4) == "a|UN 1|b|UN 1"
  expect wrapped(prose("x a b c y", ["a b", "b c"]), 5) == "x|a b c|y"
  expect wrapped(prose("x a a a y", ["a a"]), 5) == "x|a a a|y"
  expect wrapped(prose("차량12가3456입니다", ["12가3456"]), 8) == "차량|12가3456|입니다"
}

test "a word that holds any of a named code isn't cut, and others still are" {
  expect wrapped(prose("Polyethylene polystyrene", ["h"]), 6) == "Polyethylene|polyst|yrene"
  expect wrapped(prose("(grade a/b) x", ["e a"]), 6) == "(grade a/b)|x"
  expect wrapped(prose("abcdef京ghijkl", ["京"]), 4) == "abcd|ef京|ghij|kl"
}

test "a line may end on either side of a named code" {
  expect wrapped(prose("京A1京A2，茶", ["京A1", "京A2"]), 4) == "京A1|京A2|，茶"
  expect wrapped(prose("abc，de", ["，de"]), 6) == "abc|，de"
}

table Letter | text: Str {
  a          | "a"
  b          | "b"
  digit      | "7"
  space      | " "
  chinese    | "京"
  comma      | "，"
  accent     | "\u{301}"
  newline    | "\n"
}

fn spell(letters: [Letter]) -> Text { letters.map(letter => letter.text).join("") }

type ShortCode = List<Letter> where 1 <= it.size <= 3
type NarrowWidth = Int where 1 <= it <= 8

test "every occurrence of a named code is on one line, and no line ends early for it" (
  letters: List<Letter>,
  spellings: List<ShortCode>,
  width: NarrowWidth,
) {
  codes = spellings.filter_map(spelling => named.Code.of(tidy_line(spell(spelling))))
  passage = prose(spell(letters), codes)
  text = passage.text
  plain = prose(text)
  var start = 0
  while start < text.size {
    excerpt = passage.excerpt(start, width, 1)
    end = start + excerpt.lines[0].size
    expect not is_inside_any(codes, text, end)

    // It ends where it would with no codes named, unless that's inside one or cuts a word.
    plain_end = start + plain.excerpt(start, width, 1).lines[0].size
    if text.get(plain_end) is none | some(' ' | '\n')
        and not is_inside_any(codes, text, plain_end) {
      expect end == plain_end
    }

    start = excerpt.end
  }
}

fn is_inside_any(codes: [named.Code], text: Str, at: Size) -> Bool {
  for from in 0..at {
    if codes.any(code => text.bytes[from..].starts_with(code.bytes) and at < from + code.size) {
      return true
    }
  }

  false
}

test "every accented letter makes a code, or doesn't, however it's typed" {
  for code_point in 0xc0..0x2200 {
    letter = Char.of(u32(code_point)) else panic("surrogates come later")
    if not unicode.is_letter(letter) or unicode.nfd("{letter}") == "{letter}" { continue }
    for word in [
      "{letter}Bcd",
      "ab{letter}{letter}",
      "aB{letter}d",
      "{letter}bCd",
      "aB\n{letter}cd",
    ] {
      apart = unicode.nfd(word)
      (as_one, as_parts) = (wrapped(prose(word), 2), wrapped(prose(apart), 2))
      expect as_one.has('|') == as_parts.has('|')

      // A part of an Indic letter may take a column of its own, which moves the cut.
      if unicode.display_width(apart) == unicode.display_width(word) {
        expect unicode.nfd(as_one) == as_parts
      }
    }
  }
}

// A line may end on either side of each of these, or of a `Lengthener` that follows one.
table Japanese | text: Str {
  hiragana     | "ひ"
  katakana     | "タ"
  kanji        | "各"
  variant      | "葛\u{e0100}"
  closing      | "〆"
  voiced       | "バ"
  voiced_apart | "ハ\u{3099}"
  half         | "ｦ"
  half_small   | "ｯ"
  half_last    | "ﾝ"
  half_voiced  | "ﾎﾞ"
  half_p       | "ﾊﾟ"
  mixed        | "ハﾞ"
}

table Lengthener | text: Str {
  nothing        | ""
  long           | "ー"
  half_long      | "ｰ"
  repeat         | "々"
}

// Each is one word, wherever it follows a Japanese letter.
table Foreign | text: Str     | is_code: Bool {
  nothing     | ""            | false
  plain       | "motor"       | false
  bracketed   | "「glass」"   | false
  hyphenated  | "upー々ｰwind" | false
  code        | "M8x40"       | true
  dashed      | "1ー2ｰ3々5ﾞ6" | true
}

data Phrase { letter: Japanese, lengthener: Lengthener, word: Foreign }

test "among Japanese, no code is split or lengthened, and a word is only cut if it's too wide" (
  phrases: List<Phrase>,
  width: Width,
) {
  // A letter of three columns needs a box as wide.
  columns = width + 1
  text = phrases.map(it => "{it.letter.text}{it.lengthener.text}{it.word.text}").join("")
  lines = prose(text).excerpt(0, columns, 9999).lines
  for line in lines {
    is_code = Foreign.all.any(word => word.is_code and line == word.text)
    expect is_code or unicode.display_width(line) <= columns
    expect not line.starts_with("ﾞ") and not line.starts_with("ﾟ")
  }

  for word in Foreign.all[1..] {
    if word.is_code or unicode.display_width(word.text) <= columns {
      expect lines.sum(line => line.count(word.text)) == phrases.count(it => it.word == word)
    }
  }
}

test "only one lengthener ends a word, and only right after a Japanese letter" {
  mark = each("ー", "ｰ", "々")
  before = each("", "タ ", "タ\n", "タ、", "가", "ター", "各々")
  expect prose("{before}{mark}1234").excerpt(0, 4, 9).lines.last() == "{mark}1234"
  expect prose("ハ゛{mark}1234").excerpt(0, 4, 9).lines.last() == "1234"
}

test "a named code doesn't take in the Japanese beside it" {
  expect wrapped(prose("ﾎﾞﾙﾄﾞun 1ﾓｰﾀｰab", ["un 1", "ab"]), 4) == "ﾎﾞﾙ|ﾄﾞ|un 1|ﾓｰﾀｰ|ab"
}
