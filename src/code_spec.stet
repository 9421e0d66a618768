// Says what a code is, for the claims that none is split. None of this runs. It shares nothing with
// breaks.stet and characters.stet, which it checks, so that one slip can't change both. A
// function there with the same name as one here is proved to give the same answer.
import unicode

// Some code begins before the byte `at`, and ends after it.
pub spec fn splits_code(text: Str, ties: [Bool], at: Int) -> Bool {
  any from in 0..at {
    any to in at + 1..text.size + 1 { is_code(text, ties, from, to) }
  }
}

pub spec fn is_code(text: Str, ties: [Bool], from: Int, to: Int) -> Bool {
  is_named_code(text, ties, from, to) or is_guessed_code(text, from, to)
}

// These bytes are tied together, as breaks.stet describes, and are on one line of the text.
pub spec fn is_named_code(text: Str, ties: [Bool], from: Int, to: Int) -> Bool {
  0 <= from < to <= text.size
    and text[from] != ' '
    and (every at in from..to { text[at] != '\n' })
    and every at in from + 1..to { at < ties.size and ties[at] }
}

// These bytes are all or part of one word, and have a digit or two capitals in a row.
spec fn is_guessed_code(text: Str, from: Int, to: Int) -> Bool {
  0 <= from < to <= text.size
    and takes_a_column(text, from)
    and (every at in from..to { not is_word_end(text, at) })
    and any at in from..to { has_code_mark(text, at) }
}

// An accent belongs to the character before it, so a word doesn't begin with one.
pub spec fn takes_a_column(text: Str, at: Int) -> Bool {
  require 0 <= at < text.size

  text.bytes.decode_char(at) is some((char, _)) and unicode.char_width(char) > 0
}

pub spec fn is_word_end(text: Str, at: Int) -> Bool {
  require 0 <= at < text.size

  if text[at] is ' ' | '\n' { return true }
  (char, _) = text.bytes.decode_char(at) else return false
  char is '、' | '。' | '，' | '：' | '；'
    or (unicode.char_width(char) == 2 and unicode.category(char) is :other_letter)
    or char is 'ｦ'..='ｯ' | 'ｱ'..='ﾝ'
    or (char is 'ﾞ' | 'ﾟ' and follows_japanese(text, at))
    or (char is 'ー' | 'ｰ' | '々' and (follows_japanese(text, at) or follows_voiced(text, at)))
}

pub spec fn follows_japanese(text: Str, at: Int) -> Bool {
  any from in 0..at {
    text.bytes.decode_char(from) is some((char, _))
      and unicode.category(char) is :other_letter
      and (unicode.script(char) is :han | :hiragana | :katakana or char == '〆')
      and has_only_accents(text, from + 1, at)
  }
}

pub spec fn follows_voiced(text: Str, at: Int) -> Bool {
  any from in 0..at {
    text.bytes.decode_char(from) is some(('ﾞ' | 'ﾟ' | '゛' | '゜', _))
      and follows_japanese(text, from)
      and has_only_accents(text, from + 1, at)
  }
}

pub spec fn has_code_mark(text: Str, at: Int) -> Bool {
  require 0 <= at < text.size

  (char, size) = text.bytes.decode_char(at) else return false
  unicode.is_digit(char)
    or (has_capital(text, at) and any next in at + size..text.size {
      has_capital(text, next) and has_only_accents(text, at + size, next)
    })
}

pub spec fn has_capital(text: Str, at: Int) -> Bool {
  (char, _) = text.bytes.decode_char(at) else return false
  unicode.is_upper(char)
    or (unicode.category(char) is :titlecase_letter and unicode.script(char) is :greek)
}

pub spec fn has_only_accents(text: Str, from: Int, to: Int) -> Bool {
  every at in from..to {
    if text.bytes.decode_char(at) is some((char, _)) {
      unicode.category(char) is :nonspacing_mark | :enclosing_mark
    }
  }
}
