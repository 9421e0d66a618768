// Fills tables with items that fit, move, are split or are refused.
import ./helpers { filled, previews, printed_lines }
import ./samples { bare_form, plain_form, widening_form }

fn with_items(items: Str) -> List<Page> {
  filled(plain_form, `{"ref": "A 1", "items": [` + items + "]}")
}

test "a shipment with no items still has its first page" {
  expect with_items("").map(page => page.print) == ["A 1         1       1       0\n\n\n\n"]
}

test "a field that has no box is never asked for" {
  expect printed_lines("@code eori\n{bare_form}", `{"items": [{"goods": "Tea"}]}`) == ["Tea"]
}

test "an item that doesn't fit moves whole to a continuation sheet" {
  items =
    `{"goods": "Green tea in bags", "hs": "090210"}, {"goods": "Cups", "hs": ["6911", "6912"]}`
  expect previews(with_items(items)) == """
    A 1         1/      2       2
    |     1|Green tea in|090210|
    |      |bags        |      |
    |      |            |      |
    A 1         2
    :     2:6911:Cups                 :
    :      :6912:                     :
    :      :    :                     :
    """
}

test "an item that's taller than a sheet has references both ways" {
  items = `{"goods": "Green tea in bags of paper, packed in tins, lot AB-77/2 of the spring", "hs": "0902"}`
  expect previews(with_items(items)) == """
    A 1         1/      3       1
    |     1|Green tea in|0902  |
    |      |bags of     |      |
    |      |(see p.2)   |      |
    A 1         2
    :      :    :(item 1, from page 1):
    :      :    :paper, packed in     :
    :      :    :(continued on page 3):
    A 1         3
    :      :    :(item 1, from page 2):
    :      :    :tins, lot AB-77/2 of :
    :      :    :the spring           :
    """
}

test "an item with a code that's too wide for the first page starts page 2" {
  shipment = `{"items": [{"goods": "Tea", "kg": 1}, {"goods": "SN-2026-0044171-AB", "kg": 2}, `
    + `{"goods": "Rice", "kg": 4}]}`
  expect printed_lines(widening_form, shipment)
    == ["Tea 1 / 1", "1 / SN-2026-0044171-AB 2 / Rice 4 / 7"]
}

test "an item with a figure that's too wide for the first page starts page 2" {
  form = "@text a\n@number kg 0\n@first\n@items\n[a ] [kg]\n@end\n"
    + "@continuation\n@items\n[a ] [kg ]\n@end"
  expect printed_lines(form, `{"items": [{"a": "Coal", "kg": 12345}]}`) == ["", "Coal 12345"]
}

test "a split item whose reference is too wide for the first page starts page 2" {
  form = "@text a\n@first\n@items\n[a]\n\n@end\n@continuation\n@items\n[a ]\n\n\n@end"
  expect printed_lines(form, `{"items": [{"a": "a\nb\nc\nd"}]}`)
    == ["", "a / b / >p.3", "<p.2 / c / d"]
}

test "a split item stays on the first page if its wide code doesn't land there" {
  shipment = `{"items": [{"goods": "a\nSN-2026-0044171-AB\nc\nd\ne", "kg": 1}]}`
  expect printed_lines(widening_form, shipment)[0] == "a 1 / (see p.2) / 1"
}

test "an item isn't moved unless a continuation sheet is wide enough for all of it" {
  expect with_items(`{"goods": "SN-2026-0044171-AB", "hs": "090210"}`) fails Refusal {
    place: "item 1, goods",
    problem: `"SN-2026-0044171-AB" can't be split, and needs 18 columns, `
      + "but its box on page 1 has 12",
  }
}

test "a code that's too wide for every box that it could go in is refused" {
  expect with_items(
    `{"goods": "a\nb\nc", "hs": "1"}, {"goods": "Tea", "hs": "09 02"}`
  ) fails Refusal {
    place: "item 2, hs",
    problem: `"09 02" can't be split, and needs 5 columns, but its box on page 2 has 4`,
  }

  expect with_items(`{"goods": "lot 1234567890123456789012", "hs": "1"}`) fails Refusal {
    place: "item 1, goods",
    ..,
  }

  expect filled(plain_form, `{"ref": "ab cd e", "items": []}`) fails Refusal { place: "ref", .. }
}

test "an item is refused if the sheets are too short to split it over" {
  short_form = plain_form.replace(":      :    :                     :\n", "")
  expect filled(
    short_form,
    `{"ref": "A", "items": [{"goods": "a\nb\nc\nd", "hs": "1"}]}`,
  ) fails Refusal { place: "item 1", .. }
}

test "an item is refused if even the shortest reference doesn't fit" {
  narrow_form = "@text a\n@first\n@items\n[a]\n@end\n@continuation\n@items\n[a]\n\n\n@end"
  expect filled(narrow_form, `{"items": [{"a": "a\nb\nc\nd"}]}`) fails Refusal {
    place: "item 1, a",
    problem: `">p.3" can't be split, and needs 4 columns, but its box on page 2 has 3`,
  }
}
