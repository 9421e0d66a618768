// Finds the codes that a clerk has named in a text, so that no line ends inside one.
import ./breaks

// Its spaces have been tidied as a text's are.
pub type Code = Text where not it.is_empty() and it[0] != ' ' and not it.has('\n')

data Span { start: Size, end: Size }

// Returns the text's ties, as `breaks` takes them. They run through each occurrence of a code, and
// through each word that has any of one.
pub fn find_ties(text: Str, codes: [Code]) -> List<Bool> {
  claim every code in codes {
    every from in 0..text.size {
      if appears_at(text.bytes, code.bytes, from) {
        breaks.is_code(text, result, from, from + code.size)
      }
    }
  }

  if codes.is_empty() { return [] }

  var ties = List.filled(text.size, false), is_in_code = List.filled(text.size, false)
  for span in find_occurrences(text, codes) {
    tie(edit ties, span.start, span.end)
    is_in_code[span.start..span.end].fill(true)
  }

  for (start, end) in breaks.find_words(text) {
    if is_in_code[start..end].has(true) { tie(edit ties, start, end) }
  }

  ties
}

fn tie(edit ties: List<Bool>, start: Size, end: Size) {
  for at in start + 1..end { ties[at] = true }
}

pub fn first_missing(text: Str, codes: [Code]) -> Code? {
  var missing = Set.of(codes.map(code => copy code.bytes))
  for span in find_occurrences(text, codes) {
    _ = missing.swap_remove(text.bytes[span.start..span.end])
  }

  codes.first_where(code => missing.has(code.bytes))
}

// Includes those that overlap. A text may list thousands of codes, so it's read once for each size
// of code, and not once for each code.
fn find_occurrences(text: Str, codes: [Code]) -> List<Span> {
  wanted = Set.of(codes.map(code => copy code.bytes))
  var spans = List<Span>()
  for size in Set.of(codes.map(code => code.size)) {
    for start in 0..text.size - size + 1 {
      if wanted.has(text.bytes[start..start + size]) {
        spans.push(Span { start, end: start + size })
      }
    }
  }

  spans
}
