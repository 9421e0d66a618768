// Chooses where a line of prose ends.
//
// A text's `ties` keep its named codes whole. They say of each byte whether it has to stay on the
// same line as the one before it, and a byte past their end doesn't.
import unicode
import ./code_spec

// Returns the byte at which the line that begins at `start` ends. A named code, or a word that
// looks like a code, is never cut, so its line may be wider than `width`.
pub fn line_end(text: Str, ties: [Bool], start: Size, width: Size) -> Size {
  claim start <= result
  claim if not code_spec.splits_code(text, ties, start) {
    not code_spec.splits_code(text, ties, result)
  }

  claim every at in start..result { text[at] != '\n' or is_tied(ties, at) }

  end = find_break(text, ties, start, width)
  if end == text.size or is_word_end(text, end) { return end }

  word_start = find_word_start(text, find_previous_column(text, start), end) else return end

  // A word that has been cut already is no code, so the rest of it needn't be read again.
  if word_start < start { return end }

  word_end = find_word_end(text, ties, end)
  if looks_like_code(text, word_start, word_end) { word_end } else { end }
}

// If the line is too wide, it ends at its last space, or failing that beside an ideograph, or
// failing that inside a word. If all of those places are tied, it runs on to the next that isn't.
fn find_break(text: Str, ties: [Bool], start: Size, width: Size) -> Size {
  require start <= text.size
  claim start <= result
  claim result >= text.size or text[result] == '\n' or not is_tied(ties, result)
  claim every at in start..result { text[at] != '\n' }

  var at = start, used = 0
  var last_space: Size? = none, last_boundary: Size? = none, last_cut: Size? = none
  var graphemes = unicode.graphemes(text[start..]), previous: Str = ""
  while at < text.size {
    invariant if last_space is some(end) { start <= end <= at and not is_tied(ties, end) }
    invariant if last_boundary is some(end) { start <= end <= at and not is_tied(ties, end) }
    invariant if last_cut is some(end) { start <= end <= at and not is_tied(ties, end) }
    invariant every done in start..at { text[done] != '\n' }

    grapheme = graphemes.next() else panic("every byte is in some grapheme")
    if text.bytes[at..at + grapheme.size].find('\n') is some(offset) { return at + offset }

    // A space may share its grapheme with a mark that begins the next word.
    if grapheme.find(' ') is some(offset) and not is_tied(ties, at + offset) {
      last_space = at + offset
    }

    if last_space is none and at > start and not is_tied(ties, at) {
      if used > 0 { last_cut = at }
      if is_boundary(text, at, previous, grapheme) { last_boundary = at }
    }

    used += unicode.display_width(grapheme)
    if at > start and used > width and (last_space else last_boundary else last_cut) is some(end) {
      return end
    }

    at += grapheme.size
    previous = grapheme
  }

  text.size
}

fn is_tied(ties: [Bool], at: Size) -> Bool { at < ties.size and ties[at] }

// Gives the bytes at which each word starts and ends.
pub fn find_words(text: Str) -> List<(Size, Size)> {
  var words = List<(Size, Size)>(), at = 0
  while at < text.size {
    end = find_word_end(text, [], at)
    if find_word_start(text, at, end) is some(start) { words.push((start, end)) }
    at = end + 1
  }

  words
}

// Finds the last character before `end` that takes a column, or else the start of the text.
fn find_previous_column(text: Str, end: Size) -> Size {
  claim result <= end

  for at in reverse 0..end {
    if text.bytes.decode_char(at) is some((char, _)) and unicode.char_width(char) > 0 { return at }
  }

  0
}

// Finds where the word that reaches `end` begins, looking no further back than `start`.
fn find_word_start(text: Str, start: Size, end: Size) -> Size? {
  require start <= end <= text.size
  claim if result is some(found) {
    start <= found < end
      and code_spec.takes_a_column(text, found)
      and every at in found..end { not code_spec.parts_words(text, at) }
  }

  claim every from in start..(result else end) {
    not code_spec.takes_a_column(text, from)
      or any at in from..(result else end) { code_spec.parts_words(text, at) }
  }

  var word_start: Size? = none
  for at in start..end {
    invariant if word_start is some(found) {
      start <= found < at
        and code_spec.takes_a_column(text, found)
        and every i in found..at { not code_spec.parts_words(text, i) }
    }

    invariant every from in start..(word_start else at) {
      not code_spec.takes_a_column(text, from)
        or any i in from..(word_start else at) { code_spec.parts_words(text, i) }
    }

    (char, _) = text.bytes.decode_char(at) else continue
    if is_word_end(text, at) {
      word_start = none
    } else if word_start is none and unicode.char_width(char) > 0 {
      word_start = at
    }
  }

  word_start
}

fn find_word_end(text: Str, ties: [Bool], start: Size) -> Size {
  require start <= text.size
  claim start <= result <= text.size
  claim result == text.size or (code_spec.parts_words(text, result) and not is_tied(ties, result))

  for at in start..text.size {
    if is_word_end(text, at) and not is_tied(ties, at) { return at }
  }

  text.size
}

fn is_word_end(text: Str, at: Size) -> Bool {
  claim if at < text.size { result == code_spec.parts_words(text, at) }

  (char, _) = text.bytes.decode_char(at) else return false
  char is ' ' | '\n' or is_unspaced(char) or extends_japanese(text, at)
}

// The character at `at` voices, lengthens or repeats a Japanese letter. Anywhere else, such a mark
// is part of a word, since people type ー for a code's hyphen.
inline fn extends_japanese(text: Str, at: Size) -> Bool {
  (mark, _) = text.bytes.decode_char(at) else return false
  match mark {
    'ﾞ' | 'ﾟ' => is_after_japanese(text, at)
    'ー' | 'ｰ' | '々' => is_after_japanese(text, at) or is_after_voiced(text, at)
    else => false
  }
}

fn is_after_japanese(text: Str, at: Size) -> Bool {
  claim result == code_spec.follows_japanese(text, at)

  (_, char) = find_previous_base(text, at) else return false
  unicode.category(char) is :other_letter
    and (unicode.script(char) is :han | :hiragana | :katakana or char == '〆')
}

// A letter's voicing mark may be a character of its own, which takes a column or two.
fn is_after_voiced(text: Str, at: Size) -> Bool {
  claim result == code_spec.follows_voiced(text, at)

  (start, char) = find_previous_base(text, at) else return false
  char is 'ﾞ' | 'ﾟ' | '゛' | '゜' and is_after_japanese(text, start)
}

// Finds the last character before `end` that isn't an accent, and the byte at which it starts.
fn find_previous_base(text: Str, end: Size) -> (Size, Char)? {
  claim if result is some((start, found)) {
    start < end
      and text.bytes.decode_char(start) is some((char, _))
      and char == found
      and not is_accent(found)
      and code_spec.has_only_accents(text, start + 1, end)
  } else {
    code_spec.has_only_accents(text, 0, end)
  }

  for at in reverse 0..end {
    if text.bytes.decode_char(at) is some((char, _)) and not is_accent(char) { return (at, char) }
  }

  none
}

fn looks_like_code(text: Str, start: Size, end: Size) -> Bool {
  require end <= text.size
  claim result or every at in start..end { not code_spec.has_code_mark(text, at) }

  for at in start..end {
    (char, size) = text.bytes.decode_char(at) else continue
    if unicode.is_digit(char) or (is_capital(char) and is_capital_next(text, at + size)) {
      return true
    }
  }

  false
}

// The first character from `start` on that isn't an accent is a capital.
fn is_capital_next(text: Str, start: Size) -> Bool {
  claim result == any next in start..text.size {
    code_spec.has_capital(text, next) and code_spec.has_only_accents(text, start, next)
  }

  for at in start..text.size {
    (char, _) = text.bytes.decode_char(at) else continue
    if is_capital(char) { return true }
    if not is_accent(char) { return false }
  }

  false
}

// Unicode files a Greek capital with an iota below it, such as ᾼ, under title case.
fn is_capital(char: Char) -> Bool {
  unicode.is_upper(char)
    or (unicode.category(char) is :titlecase_letter and unicode.script(char) is :greek)
}

fn is_accent(char: Char) -> Bool { unicode.category(char) is :nonspacing_mark | :enclosing_mark }

// `before` and `after` are the graphemes that meet at the byte `at`.
fn is_boundary(text: Str, at: Size, before: Str, after: Str) -> Bool {
  (before.chars.any(is_unspaced)
      or after.chars.any(is_unspaced)
      or extends_japanese(text, at - before.size))
    and not after.chars.any(is_wide_stop)
}

// Chinese and Japanese are written without spaces.
fn is_unspaced(char: Char) -> Bool {
  is_wide_stop(char)
    or is_half_width_katakana(char)
    or (unicode.char_width(char) == 2 and unicode.category(char) is :other_letter)
}

fn is_half_width_katakana(char: Char) -> Bool { char is 'ｦ'..='ﾝ' and char != 'ｰ' }

fn is_wide_stop(char: Char) -> Bool { char is '、' | '。' | '，' | '：' | '；' }
