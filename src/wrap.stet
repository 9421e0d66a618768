// Wraps a value into lines, as many at a time as there's room for.
import unicode
import ./breaks

// A value's text. A verbatim one, such as a list of codes or a figure, only breaks at its newlines.
pub data Passage { text: Text, is_verbatim: Bool }

// Keeps the text's line breaks, but drops its blank lines and extra spaces.
pub fn prose(text: Str) -> Passage {
  lines = text.lines().map(line => line.words().list().join(" "))
  Passage { text: lines.filter(line => not line.is_empty()).join("\n"), is_verbatim: false }
}

pub fn verbatim(text: Str) -> Passage { Passage { text, is_verbatim: true } }

// Some of a passage's lines, and the byte at which the rest of it starts.
pub data Excerpt { lines: List<Text>, end: Size }

// Wraps up to `max_lines` lines, starting at the byte `start`. A code that's wider than `width` is
// left whole, for the sheet to refuse.
pub fn Passage.excerpt(self, start: Size, width: Size, max_lines: Size) -> Excerpt {
  require start <= @text.size
  claim result.lines.size <= max_lines
  claim start <= result.end <= @text.size
  claim result.end == @text.size or result.lines.size == max_lines

  // Apart from spaces and newlines, the lines have exactly what was used up, in order.
  claim result.lines.flat_map(line => ink(line.bytes)) == ink(@text.bytes[start..result.end])

  // A verbatim passage's lines are its own, spaces and all.
  claim if @is_verbatim { are_lines_of(result.lines, @text.bytes, start, result.end) }

  var lines = List<Text>(), end = start
  while end < @text.size and lines.size < max_lines {
    rest = @text[end..]
    line = first_line(rest, width, @is_verbatim)
    lines.push(line)
    end += line.size
    if rest.get(line.size) is some(' ' | '\n') { end += 1 }
  }

  Excerpt { lines, end }
}

spec fn ink(bytes: [u8]) -> [u8] { bytes.filter(byte => byte != ' ' and byte != '\n') }

// The text's last line needs no newline after it.
spec fn are_lines_of(lines: [Text], text: [u8], start: Int, end: Int) -> Bool {
  joined = lines.flat_map(line => line.bytes + ['\n'])
  joined == text[start..end] or (end == text.size and joined == text[start..end] + ['\n'])
}

fn first_line(text: Str, width: Size, is_verbatim: Bool) -> Str {
  claim result.size <= text.size and result.bytes == text.bytes[..result.size]

  // A code is never split or shortened, however narrow its box is.
  claim if is_verbatim {
    not result.has('\n') and (result.size == text.size or text[result.size] == '\n')
  }

  text[..if is_verbatim { text.find_or_end('\n') } else { breaks.first_line_size(text, width) }]
}
