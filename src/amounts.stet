// Exact figures of any size, and the totals that are carried from page to page. An amount is a
// count of its field's last decimal place, so 1.5 in a field with three places is 1500.
import big { Integer }
import system

// Reads a figure such as -12.5. Returns none for one that would have to be rounded.
pub fn read(text: Str, places: Size) -> Integer? {
  (whole, after_point) = text.trim_prefix("-").cut('.')
  fraction = after_point else "0"
  if not is_digits(whole) or not is_digits(fraction) { return none }

  kept = fraction.first_bytes(places)
  if fraction.bytes[kept.size..].any(digit => digit != '0') { return none }
  magnitude = try Integer.parse_decimal(whole + kept.pad_end(places, '0'), system.no_limit)
  if text.starts_with("-") { magnitude.neg() } else { magnitude }
}

fn is_digits(text: Str) -> Bool {
  not text.is_empty() and text.bytes.all(byte => byte.is_digit())
}

pub fn format(amount: Integer, places: Size) -> Text {
  sign = if amount.negative { "-" } else { "" }
  digits = amount.abs().decimal().pad_start(places + 1, '0')
  point = digits.size - places
  if places == 0 { "{sign}{digits}" } else { "{sign}{digits[..point]}.{digits[point..]}" }
}

// The figures with which a page opens and closes.
pub data Balance { brought: Integer, carried: Integer }

// Returns each page's balance. `page_ends` has the number of items so far at the end of each page.
pub fn carry(items: [Integer], page_ends: [Size]) -> List<Balance> {
  require every end in page_ends { end <= items.size }
  claim result.size == page_ends.size

  // Each carried total is the exact sum of the items before it.
  claim every page, balance in result {
    balance.carried.value() == exact_sum(items[..page_ends[page]])
  }

  // The first page opens with nothing, and each other with what the one before it carried.
  claim if result.first() is some(balance) { balance.brought.value() == 0 }
  claim every page in 1..result.size { result[page].brought == result[page - 1].carried }

  var balances = List<Balance>(), brought = Integer.from_int(0), start: Size = 0
  for end in page_ends {
    invariant start <= items.size and brought.value() == exact_sum(items[..start])

    carried = brought.add(total(items[start..end]))
    balances.push(Balance { brought, carried })
    brought = carried
    start = end
  }

  balances
}

fn total(items: [Integer]) -> Integer {
  claim result.value() == exact_sum(items)

  var sum = Integer.from_int(0)
  for amount in items { sum = sum.add(amount) }
  sum
}

spec fn exact_sum(items: [Integer]) -> Int { items.sum(amount => amount.value()) }
