// Chooses where a line of prose ends.
//
// A text's `ties` keep its named codes whole. They say of each byte whether it has to stay on the
// same line as the one before it, and a byte past their end doesn't.
import unicode
import ./characters { is_accent, is_capital }
import ./code_spec

// Returns the byte at which the line that begins at `start` ends. A named code, or a word that
// looks like a code, is never cut, so its line may be wider than `width`.
pub fn line_end(text: Str, ties: [Bool], start: Size, width: Size) -> Size {
  claim start <= result
  claim if not code_spec.splits_code(text, ties, start) {
    not code_spec.splits_code(text, ties, result)
  }

  claim every at in start..result { text[at] != '\n' or is_tied(ties, at) }

  end = find_break(text, ties, start, width)
  if end == text.size or characters.is_word_end(text, end) { return end }

  word_start = find_word_start(text, find_previous_column(text, start), end) else return end

  // A word that has been cut already is no code, so the rest of it needn't be read again.
  if word_start < start { return end }

  word_end = find_word_end(text, ties, end)
  if looks_like_code(text, word_start, word_end) { word_end } else { end }
}

// If the line is too wide, it ends at its last space, or failing that beside a Chinese character, a
// kana or a Korean syllable, or failing that inside a word. If all of those places are tied, it
// runs on to the next that isn't.
fn find_break(text: Str, ties: [Bool], start: Size, width: Size) -> Size {
  require start <= text.size
  claim start <= result
  claim result >= text.size or text[result] == '\n' or not is_tied(ties, result)
  claim every at in start..result { text[at] != '\n' }

  var at = start, used = 0
  var last_space: Size? = none, last_unspaced: Size? = none, last_cut: Size? = none
  var graphemes = unicode.graphemes(text[start..]), previous: Str = ""
  while at < text.size {
    invariant if last_space is some(end) { start <= end <= at and not is_tied(ties, end) }
    invariant if last_unspaced is some(end) { start <= end <= at and not is_tied(ties, end) }
    invariant if last_cut is some(end) { start <= end <= at and not is_tied(ties, end) }
    invariant every done in start..at { text[done] != '\n' }

    grapheme = graphemes.next() else panic("every byte is in some grapheme")
    if text.bytes[at..at + grapheme.size].find('\n') is some(offset) { return at + offset }

    // A space may share its grapheme with a mark that begins the next word.
    if grapheme.find(' ') is some(offset) and not is_tied(ties, at + offset) {
      last_space = at + offset
    }

    if last_space is none and at > start and not is_tied(ties, at) {
      if used > 0 { last_cut = at }
      if characters.may_break_between(text, at, previous, grapheme) { last_unspaced = at }
    }

    used += unicode.display_width(grapheme)
    if at > start and used > width and (last_space else last_unspaced else last_cut) is some(end) {
      return end
    }

    at += grapheme.size
    previous = grapheme
  }

  text.size
}

fn is_tied(ties: [Bool], at: Size) -> Bool { at < ties.size and ties[at] }

// Gives the bytes at which each word starts and ends.
pub fn find_words(text: Str) -> List<(Size, Size)> {
  var words = List<(Size, Size)>(), at = 0
  while at < text.size {
    end = find_word_end(text, [], at)
    if find_word_start(text, at, end) is some(start) { words.push((start, end)) }
    at = end + 1
  }

  words
}

// Finds the last character before `end` that takes a column, or else the start of the text.
fn find_previous_column(text: Str, end: Size) -> Size {
  claim result <= end

  for at in reverse 0..end {
    if text.bytes.decode_char(at) is some((char, _)) and unicode.char_width(char) > 0 { return at }
  }

  0
}

// Finds where the word that reaches `end` begins, looking no further back than `start`.
fn find_word_start(text: Str, start: Size, end: Size) -> Size? {
  require start <= end <= text.size
  claim if result is some(found) {
    start <= found < end
      and code_spec.takes_a_column(text, found)
      and every at in found..end { not code_spec.is_word_end(text, at) }
  }

  claim every from in start..(result else end) {
    not code_spec.takes_a_column(text, from)
      or any at in from..(result else end) { code_spec.is_word_end(text, at) }
  }

  var word_start: Size? = none
  for at in start..end {
    invariant if word_start is some(found) {
      start <= found < at
        and code_spec.takes_a_column(text, found)
        and every i in found..at { not code_spec.is_word_end(text, i) }
    }

    invariant every from in start..(word_start else at) {
      not code_spec.takes_a_column(text, from)
        or any i in from..(word_start else at) { code_spec.is_word_end(text, i) }
    }

    (char, _) = text.bytes.decode_char(at) else continue
    if characters.is_word_end(text, at) {
      word_start = none
    } else if word_start is none and unicode.char_width(char) > 0 {
      word_start = at
    }
  }

  word_start
}

fn find_word_end(text: Str, ties: [Bool], start: Size) -> Size {
  require start <= text.size
  claim start <= result <= text.size
  claim result == text.size or (code_spec.is_word_end(text, result) and not is_tied(ties, result))

  for at in start..text.size {
    if characters.is_word_end(text, at) and not is_tied(ties, at) { return at }
  }

  text.size
}

fn looks_like_code(text: Str, start: Size, end: Size) -> Bool {
  require end <= text.size
  claim result or every at in start..end { not code_spec.has_code_mark(text, at) }

  for at in start..end {
    (char, size) = text.bytes.decode_char(at) else continue
    if unicode.is_digit(char) or (is_capital(char) and is_capital_next(text, at + size)) {
      return true
    }
  }

  false
}

// The first character from `start` on that isn't an accent is a capital.
fn is_capital_next(text: Str, start: Size) -> Bool {
  claim result == any next in start..text.size {
    code_spec.has_capital(text, next) and code_spec.has_only_accents(text, start, next)
  }

  for at in start..text.size {
    (char, _) = text.bytes.decode_char(at) else continue
    if is_capital(char) { return true }
    if not is_accent(char) { return false }
  }

  false
}
