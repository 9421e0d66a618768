// Chooses where a line of prose ends.
import unicode

// Returns the size in bytes of the text's first line. If the line is too wide, it ends at its last
// space, or failing that beside an ideograph, or failing that inside a word. A word that looks like
// a code is never cut, so its line may be wider than `width`.
pub fn first_line_size(text: Str, width: Size) -> Size {
  var at = 0, used = 0
  var last_space: Size? = none, last_boundary: Size? = none
  var previous: Str = ""
  for grapheme in unicode.graphemes(text) {
    if grapheme == "\n" { return at }

    // A space may share its grapheme with a mark that begins the next word.
    if grapheme.find(' ') is some(offset) { last_space = at + offset }
    if at > 0 and is_boundary(previous, grapheme) { last_boundary = at }

    used += unicode.display_width(grapheme)
    if at > 0 and used > width { return last_space else last_boundary else cut_word(text, at) }
    at += grapheme.size
    previous = grapheme
  }

  text.size
}

// The text's first word fills a line, and overflows at the byte `limit`.
fn cut_word(text: Str, limit: Size) -> Size {
  (word, _) =
    unicode.split_prefix_where(text, char => char is not ' ' | '\n' and not is_unspaced(char))
  if looks_like_code(word) { word.size } else { limit }
}

fn looks_like_code(word: Str) -> Bool {
  var follows_capital = false
  for char in word.chars {
    is_capital = unicode.is_upper(char)
    if unicode.is_digit(char) or (follows_capital and is_capital) { return true }
    follows_capital = is_capital
  }

  false
}

fn is_boundary(before: Str, after: Str) -> Bool {
  (before.chars.any(is_unspaced) or after.chars.any(is_unspaced))
    and not after.chars.any(is_wide_stop)
}

// Chinese and Japanese are written without spaces.
fn is_unspaced(char: Char) -> Bool {
  is_wide_stop(char) or (unicode.char_width(char) == 2 and unicode.category(char) is :other_letter)
}

fn is_wide_stop(char: Char) -> Bool { char is '、' | '。' | '，' | '：' | '；' }
