// Sorts characters by what they do to a word or a line.
//
// `is_word_end` and `may_break_between` ask different things about the same characters. The first
// says how far a word reaches, and so what a code is. The second only picks a good place to end a
// line that has no space. So `，` ends a word, though it's a poor start for a line.
import unicode
import ./code_spec

// The character at `at` belongs to no word, so any word before it ends there.
pub fn is_word_end(text: Str, at: Size) -> Bool {
  claim if at < text.size { result == code_spec.is_word_end(text, at) }

  (char, _) = text.bytes.decode_char(at) else return false
  char is ' ' | '\n' or is_unspaced(char) or extends_japanese(text, at)
}

// A line may end on either side of an unspaced character, or after a mark that extends one, but not
// before a stop. `before` and `after` are the graphemes that meet at the byte `at`.
pub fn may_break_between(text: Str, at: Size, before: Str, after: Str) -> Bool {
  (before.chars.any(is_unspaced)
      or after.chars.any(is_unspaced)
      or extends_japanese(text, at - before.size))
    and not after.chars.any(is_wide_stop)
}

// A Chinese, Japanese or Korean letter or stop, which parts words with no need for a space.
fn is_unspaced(char: Char) -> Bool {
  is_wide_stop(char)
    or is_half_width_katakana(char)
    or (unicode.char_width(char) == 2 and unicode.category(char) is :other_letter)
}

fn is_half_width_katakana(char: Char) -> Bool { char is 'ｦ'..='ﾝ' and char != 'ｰ' }

fn is_wide_stop(char: Char) -> Bool { char is '、' | '。' | '，' | '：' | '；' }

// The character at `at` voices, lengthens or repeats a Japanese letter. Anywhere else, such a mark
// is part of a word, since people type ー for a code's hyphen. So unlike `is_unspaced`, this needs
// the text. It's inline just for speed, since it's asked of nearly every character of a long word.
inline fn extends_japanese(text: Str, at: Size) -> Bool {
  (mark, _) = text.bytes.decode_char(at) else return false
  match mark {
    'ﾞ' | 'ﾟ' => follows_japanese(text, at)
    'ー' | 'ｰ' | '々' => follows_japanese(text, at) or follows_voiced(text, at)
    else => false
  }
}

fn follows_japanese(text: Str, at: Size) -> Bool {
  claim result == code_spec.follows_japanese(text, at)

  (_, char) = find_previous_base(text, at) else return false
  unicode.category(char) is :other_letter
    and (unicode.script(char) is :han | :hiragana | :katakana or char == '〆')
}

// A letter's voicing mark may be a character of its own, which takes a column or two.
fn follows_voiced(text: Str, at: Size) -> Bool {
  claim result == code_spec.follows_voiced(text, at)

  (start, char) = find_previous_base(text, at) else return false
  char is 'ﾞ' | 'ﾟ' | '゛' | '゜' and follows_japanese(text, start)
}

// Finds the last character before `end` that isn't an accent, and the byte at which it starts.
fn find_previous_base(text: Str, end: Size) -> (Size, Char)? {
  claim if result is some((start, found)) {
    start < end
      and text.bytes.decode_char(start) is some((char, _))
      and char == found
      and not is_accent(found)
      and code_spec.has_only_accents(text, start + 1, end)
  } else {
    code_spec.has_only_accents(text, 0, end)
  }

  for at in reverse 0..end {
    if text.bytes.decode_char(at) is some((char, _)) and not is_accent(char) { return (at, char) }
  }

  none
}

// Unicode files a Greek capital with an iota below it, such as ᾼ, under title case.
pub fn is_capital(char: Char) -> Bool {
  unicode.is_upper(char)
    or (unicode.category(char) is :titlecase_letter and unicode.script(char) is :greek)
}

pub fn is_accent(char: Char) -> Bool {
  unicode.category(char) is :nonspacing_mark | :enclosing_mark
}
