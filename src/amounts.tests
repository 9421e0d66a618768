fn reprinted(text: Str, places: Size) -> Text? { format(try read(text, places), places) }

test "a figure is printed with its field's places" {
  expect reprinted("12.5", 3) == "12.500"
  expect reprinted("-0.05", 2) == "-0.05"
  expect reprinted("-0", 2) == "0.00"
  expect reprinted("007.000", 0) == "7"
}

test "a figure is refused rather than rounded or guessed at" {
  expect read(
    each("1.005", "1,5", "1e3", "", "-", ".5", "5.", "--1", "+1", " 1", "1.2.3", "1.é"),
    2,
  ) is none
}

test "what's printed reads back the same" (units: Int, places: u8) {
  amount = Integer.from_int(units)
  expect read(format(amount, places), places) == amount
}

test "totals stay exact past 64 bits, and pass through a page with no items" {
  items = ["0.1", "0.2", "99999999999999999999.99", "-1"].filter_map(text => read(text, 2))
  balances = carry(items, [2, 2, 4])
  expect balances.map(page => format(page.brought, 2)) == ["0.00", "0.30", "0.30"]
  expect balances.map(page => format(page.carried, 2))
    == ["0.30", "0.30", "99999999999999999999.29"]
}
