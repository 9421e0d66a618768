// The words that send a reader to another page. Each has shorter forms, for narrow boxes.
import unicode

pub fn continued_on(page_number: Int, width: Size) -> Text {
  first_to_fit(width, [
    "(continued on page {page_number})",
    "(see p.{page_number})",
    ">p.{page_number}",
  ])
}

// `subject` is what's being continued, such as "item 4".
pub fn continued_from(subject: Str, page_number: Int, width: Size) -> Text {
  first_to_fit(width, [
    "({subject}, from page {page_number})",
    "(from p.{page_number})",
    "<p.{page_number}",
  ])
}

pub fn see_note(number: Int, page_number: Int, width: Size) -> Text {
  first_to_fit(width, [
    "(see note {number}, page {page_number})",
    "(note {number}, p.{page_number})",
    "(note {number})",
    "*{number}",
  ])
}

// If none fits, this returns the last, for the sheet to refuse.
fn first_to_fit(width: Size, wordings: [Text]) -> Text {
  wordings.first_where(wording => unicode.display_width(wording) <= width)
    else wordings[wordings.size - 1]
}

expect continued_on(2, 21) == "(continued on page 2)"
expect continued_on(10, 21) == "(see p.10)"
expect continued_from("item 4", 2, 21) == "(item 4, from page 2)"
expect continued_from("item 4", 2, 1) == "<p.2"
expect see_note(1, 2, 13) == "(note 1, p.2)"
expect see_note(1, 2, 7) == "*1"
