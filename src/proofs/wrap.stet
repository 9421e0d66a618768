// Lemmas about the lines that a passage is wrapped into.
part of wrap

// Whatever its width, an excerpt carries on from the lines that end where it starts.
pub proof fn excerpts_join(passage: Passage, first: [Text], second: [Text], middle: Int, end: Int) {
  require passage.is_broken_into(first, 0, middle), passage.is_broken_into(second, middle, end)
  require middle < passage.text.size or second.is_empty()
  claim passage.is_broken_into(first + second, 0, end)

  if passage.is_verbatim { own_lines_join(passage, first, second, middle, end) }
}

proof fn own_lines_join(passage: Passage, first: [Text], second: [Text], middle: Int, end: Int) {
  require 0 <= middle <= end <= passage.text.size
  require passage.keeps_own_lines(first, 0, middle), passage.keeps_own_lines(second, middle, end)
  require middle < passage.text.size or second.is_empty()
  claim passage.keeps_own_lines(first + second, 0, end)

  prove every at in 0..first.size + 1 { (first + second)[at..] == first[at..] + second }
  prove every at in 0..second.size + 1 { (first + second)[first.size + at..] == second[at..] }
}

proof fn line_has_its_codes(passage: Passage, line: Text, start: Int, next: Int) {
  require 0 <= start, start + line.size <= next <= passage.text.size
  require line.bytes == passage.text.bytes[start..start + line.size]
  require next == start + line.size
    or (next == start + line.size + 1 and passage.text[next - 1] is ' ' | '\n')
  require not passage.splits_code(start + line.size)
  claim not passage.splits_code(next)
  claim passage.has_codes_whole([line], start, next)

  prove every from in start..next {
    every to in from..passage.text.size + 1 {
      if code_spec.is_code(passage.text, passage.ties, from, to) {
        to <= start + line.size
          and appears_at(line.bytes, passage.text.bytes[from..to], from - start)
      }
    }
  }
}
