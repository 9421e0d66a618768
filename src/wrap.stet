// Wraps a value into lines, as many at a time as there's room for.
part proofs/wrap

import unicode
import ./breaks
import ./code_spec
import ./named

// A value's text. A verbatim one, such as a list of codes or a figure, only breaks at its newlines.
// `ties` keep its named codes whole. The text's first `heading_size` bytes are a heading and its
// newline, and are wrapped even if the rest is verbatim.
pub data Passage { text: Text, is_verbatim: Bool, ties: List<Bool>, heading_size: Size = 0 }
  where heading_size == 0
    or (text.get(heading_size - 1) is some('\n') and ties.get(heading_size - 1) is some(false))

pub fn prose(text: Str, codes: [named.Code] = []) -> Passage {
  claim result.has_as_codes(codes)

  tidied = tidy(text)
  Passage { text: tidied, is_verbatim: false, ties: named.find_ties(tidied, codes) }
}

// Each occurrence of each of these counts as a code, and so is never split.
pub spec fn Passage.has_as_codes(self, codes: [named.Code]) -> Bool {
  every code in codes {
    every from in 0..@text.size {
      if appears_at(@text.bytes, code.bytes, from) {
        code_spec.is_named_code(@text, @ties, from, from + code.size)
      }
    }
  }
}

// Keeps the text's line breaks, but drops its blank lines and extra spaces.
pub fn tidy(text: Str) -> Text {
  text.lines().map(line => tidy_line(line)).filter(line => not line.is_empty()).join("\n")
}

pub fn tidy_line(line: Str) -> Text { split_words(line).join(" ") }

pub fn split_words(text: Str) -> List<Str> {
  unicode.split_where(text, is_breaking_space).filter(word => not word.is_empty())
}

fn is_breaking_space(char: Char) -> Bool {
  match char {
    '\t' | '\n' | '\u{c}' | '\r' => true
    '\u{a0}' | '\u{2007}' | '\u{202f}' => false
    else => unicode.category(char) is :space_separator
  }
}

pub fn verbatim(text: Str) -> Passage { Passage { text, is_verbatim: true, ties: [] } }

// Puts a heading on the lines above the passage.
pub fn Passage.under(self, heading: Str) -> Passage {
  claim result.ends_with_codes_of(self)

  Passage {
    text: "{heading}\n{@text}",
    is_verbatim: @is_verbatim,
    ties: List.filled(heading.size + 1, false) + @ties,
    heading_size: heading.size + 1 + @heading_size,
  }
}

// The codes that were named in `body` are named here too, where it's the end of this passage.
pub spec fn Passage.ends_with_codes_of(self, body: Passage) -> Bool {
  offset = @text.size - body.text.size
  every from in 0..body.text.size {
    every to in from..body.text.size + 1 {
      if code_spec.is_named_code(body.text, body.ties, from, to) {
        code_spec.is_named_code(@text, @ties, offset + from, offset + to)
      }
    }
  }
}

// Some of a passage's lines, and the byte at which the rest of it starts.
pub data Excerpt { lines: List<Text>, end: Size }

// Wraps up to `max_lines` lines, starting at the byte `start`. A code that's wider than `width` is
// left whole, for the sheet to refuse.
pub fn Passage.excerpt(self, start: Size, width: Size, max_lines: Size) -> Excerpt {
  require start <= @text.size
  claim result.lines.size <= max_lines
  claim start <= result.end <= @text.size
  claim result.end == @text.size or result.lines.size == max_lines

  // Apart from spaces and newlines, the lines have exactly what was used up, in order.
  claim result.lines.flat_map(line => ink(line.bytes)) == ink(@text.bytes[start..result.end])

  // Below any heading, a verbatim passage's lines are its own, spaces and all.
  claim if @is_verbatim { @keeps_own_lines(result.lines, start, result.end) }

  // No code is split, whether here or where the next excerpt starts.
  claim if not @splits_code(start) {
    not @splits_code(result.end) and @is_broken_into(result.lines, start, result.end)
  }

  // A figure or a single code takes just the first line.
  claim if start == 0 and max_lines > 0 and @is_one_line() {
    result.lines == [@text] and result.end == @text.size
  }

  claim if start == @text.size { result.lines.is_empty() }

  var lines = List<Text>(), end = start
  while end < @text.size and lines.size < max_lines {
    invariant if not @splits_code(start) {
      not @splits_code(end) and @has_codes_whole(lines, start, end)
    }

    line = @line_at(end, width)
    line_end = end + line.size
    next = if @text.get(line_end) is some(' ' | '\n') { line_end + 1 } else { line_end }
    proof if not @splits_code(start) { line_has_its_codes(self, line, end, next) }

    lines.push(line)
    end = next
  }

  Excerpt { lines, end }
}

pub spec fn Passage.is_one_line(self) -> Bool {
  @is_verbatim and not @text.is_empty() and not @text.has('\n')
}

// The lines have the text from `start` to `end`, once and in order, with none of its codes split.
pub spec fn Passage.is_broken_into(self, lines: [Text], start: Int, end: Int) -> Bool {
  opaque
  0 <= start <= end <= @text.size
    and lines.flat_map(line => ink(line.bytes)) == ink(@text.bytes[start..end])
    and (not @is_verbatim or @keeps_own_lines(lines, start, end))
    and @has_codes_whole(lines, start, end)
}

pub spec fn Passage.splits_code(self, at: Int) -> Bool { code_spec.splits_code(@text, @ties, at) }

// Each code that begins in this stretch of the text is whole, on one of the lines.
spec fn Passage.has_codes_whole(self, lines: [Text], start: Int, end: Int) -> Bool {
  every from in start..end {
    every to in from..@text.size + 1 {
      if code_spec.is_code(@text, @ties, from, to) {
        any line in lines { line.bytes.contains(@text.bytes[from..to]) }
      }
    }
  }
}

spec fn ink(bytes: [u8]) -> [u8] { bytes.filter(byte => byte != ' ' and byte != '\n') }

// After any lines of the heading, these are the text's own lines from `start` to `end`.
spec fn Passage.keeps_own_lines(self, lines: [Text], start: Int, end: Int) -> Bool {
  if start >= @heading_size { return are_lines_of(lines, @text.bytes, start, end) }
  end < @heading_size or any first in 0..lines.size + 1 {
    are_lines_of(lines[first..], @text.bytes, @heading_size, end)
  }
}

// The text's last line needs no newline after it.
spec fn are_lines_of(lines: [Text], text: [u8], start: Int, end: Int) -> Bool {
  joined = lines.flat_map(line => line.bytes + ['\n'])
  joined == text[start..end] or (end == text.size and joined == text[start..end] + ['\n'])
}

fn Passage.line_at(self, start: Size, width: Size) -> Str {
  require start <= @text.size
  claim start + result.size <= @text.size
    and result.bytes == @text.bytes[start..start + result.size]

  // A code is never split or shortened, however narrow its box is.
  claim if @is_verbatim and start >= @heading_size {
    not result.has('\n')
      and (start + result.size == @text.size or @text[start + result.size] == '\n')
  }

  claim if start < @heading_size { start + result.size < @heading_size }
  claim if not @splits_code(start) { not @splits_code(start + result.size) }

  if @is_verbatim and start >= @heading_size {
    @text[start..].cut('\n').0
  } else {
    @text[start..breaks.line_end(@text, @ties, start, width)]
  }
}
