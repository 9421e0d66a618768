// Text as a fixed-pitch printer sees it: one cell for each column of the paper.
import unicode

// A wide character is a glyph followed by a covered cell.
pub type Cell = blank | glyph(Text) | covered

pub fn from_text(text: Str) -> List<Cell> {
  var row = List<Cell>()
  for grapheme in unicode.graphemes(text) {
    row.push(if grapheme == " " { :blank } else { :glyph(grapheme) })
    for _ in 1..unicode.display_width(grapheme) { row.push(:covered) }
  }

  row
}

// Leaves out the blanks at the end of the row.
pub fn to_text(row: [Cell]) -> Text {
  last = row.find_last_where(cell => cell is not :blank) else return ""
  var text = ""
  for cell in row[..last + 1] {
    match cell {
      :blank => text.push(' ')
      :glyph(grapheme) => text.add(grapheme)
      :covered => {}
    }
  }

  text
}

// Names the first character that would put the rest of its line out of step with the form, such as
// a tab, an escape, or an accent with no letter under it.
pub fn find_unprintable(text: Str) -> Text? {
  for grapheme in unicode.graphemes(text) {
    has_width = unicode.display_width(grapheme) > 0
    for char in grapheme.chars {
      if not has_width or not is_printable(char) { return "U+{Int(char).hex(4).upper_ascii()}" }
    }
  }

  none
}

fn is_printable(char: Char) -> Bool {
  // An invisible character may change how its neighbor looks, but can't take a column of its own.
  if unicode.is_default_ignorable(char) and unicode.char_width(char) > 0 { return false }

  is_joiner = char is '\u{200c}' | '\u{200d}'
  unicode.is_printable(char) or is_joiner or unicode.category(char) is :space_separator
}

expect from_text("e\u{301} 茶") == [:glyph("e\u{301}"), :blank, :glyph("茶"), :covered]
expect to_text(from_text(" a 茶b  ")) == " a 茶b"
expect find_unprintable("Zoe\u{308} 茶\u{a0}1") is none
expect find_unprintable("a\u{1b}[2J") == "U+001B"
expect find_unprintable("a\u{c}") == "U+000C"
expect find_unprintable("a\u{202e}b") == "U+202E"
expect find_unprintable("\u{301}a") == "U+0301"
