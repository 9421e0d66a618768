// Finds the codes that a clerk has named in a text, so that no line ends inside one.
import ./breaks
import ./code_spec

// Its spaces have been tidied as a text's are.
pub type Code = Text where not it.is_empty() and it[0] != ' ' and not it.has('\n')

data Span { start: Size, end: Size }

// Returns the text's ties, as `breaks` takes them. They run through each occurrence of a code, and
// through each word that has any of one.
pub fn find_ties(text: Str, codes: [Code]) -> List<Bool> {
  claim every code in codes {
    every from in 0..text.size {
      if appears_at(text.bytes, code.bytes, from) {
        code_spec.is_named_code(text, result, from, from + code.size)
      }
    }
  }

  if codes.is_empty() { return [] }

  var ties = List.filled(text.size, false), is_in_code = List.filled(text.size, false)
  spans = find_occurrences(text, codes)
  for at, span in spans {
    invariant every done in 0..at { are_tied(ties, spans[done].start, spans[done].end) }

    tie(edit ties, span.start, span.end)
    is_in_code[span.start..span.end].fill(true)
  }

  for (start, end) in breaks.find_words(text) {
    invariant every span in spans { are_tied(ties, span.start, span.end) }

    if is_in_code[start..end].has(true) { tie(edit ties, start, end) }
  }

  ties
}

fn tie(edit ties: List<Bool>, start: Size, end: Size) {
  claim are_tied(ties, start, end)
  claim ties.size == old ties.size and every at in 0..ties.size { ties[at] or not (old ties)[at] }

  for at in start + 1..end { ties[at] = true }
}

spec fn are_tied(ties: [Bool], start: Int, end: Int) -> Bool {
  require 0 <= start

  every at in start + 1..end { at < ties.size and ties[at] }
}

pub fn first_missing(text: Str, codes: [Code]) -> Code? {
  var missing = Set.of(codes.map(code => copy code.bytes))
  for span in find_occurrences(text, codes) {
    _ = missing.swap_remove(text.bytes[span.start..span.end])
  }

  codes.first_where(code => missing.has(code.bytes))
}

// Includes those that overlap. A text may list thousands of codes, so it's read once for each size
// of code, and not once for each code.
fn find_occurrences(text: Str, codes: [Code]) -> List<Span> {
  claim every code in codes {
    every from in 0..text.size {
      if appears_at(text.bytes, code.bytes, from) {
        any span in result { span.start == from and span.end == from + code.size }
      }
    }
  }

  wanted = Set.of(codes.map(code => copy code.bytes))
  sizes = Set.of(codes.map(code => code.size)).keys()
  prove every code in codes { wanted.has(code.bytes) and sizes.has(code.size) }

  var spans = List<Span>()
  for at, size in sizes {
    invariant every done in 0..at { has_each_of_size(spans, text, wanted, sizes[done]) }

    spans.append(find_of_size(text, wanted, size))
  }

  prove every code in codes { has_each_of_size(spans, text, wanted, code.size) }

  spans
}

spec fn has_each_of_size(spans: [Span], text: Str, wanted: Set<List<u8>>, size: Size) -> Bool {
  every from in 0..text.size - size + 1 {
    if wanted.has(text.bytes[from..from + size]) {
      any span in spans { span.start == from and span.end == from + size }
    }
  }
}

fn find_of_size(text: Str, wanted: Set<List<u8>>, size: Size) -> List<Span> {
  claim has_each_of_size(result, text, wanted, size)

  var spans = List<Span>()
  for start in 0..text.size - size + 1 {
    if wanted.has(text.bytes[start..start + size]) { spans.push(Span { start, end: start + size }) }
  }

  spans
}
