// Exact figures of any size, and the totals that are carried from page to page. An amount is a
// count of its field's last decimal place, so 1.5 in a field with three places is 1500.
part proofs/amounts

import big { Integer, Nat }
import system

// Reads a figure such as -12.5. Returns none for one that would have to be rounded.
pub fn read(text: Str, places: Size) -> Integer? {
  claim if result is some(amount) { means(text, amount.value(), places) }

  // Nothing else is refused.
  claim if is_figure(text)
      and every digit in fraction_of(text)[min(places, fraction_of(text).size)..] { digit == '0' } {
    result is not none
  }

  (whole, after_point) = text.trim_prefix("-").cut('.')
  fraction = after_point else ""
  if not is_digits(whole) or (after_point is not none and not is_digits(fraction)) { return none }

  kept = fraction.first_bytes(places)
  if fraction.bytes[kept.size..].any(digit => digit != '0') { return none }
  digits = whole + kept.pad_end(places, '0')
  proof padding_keeps_value(whole, fraction, kept, places)
  magnitude = try Nat.parse_decimal(digits, system.no_limit)
  Integer.from_sign_and_magnitude(text.starts_with("-"), magnitude)
}

fn is_digits(text: Str) -> Bool {
  not text.is_empty() and text.bytes.all(byte => byte.is_digit())
}

pub fn format(amount: Integer, places: Size) -> Text {
  claim means(result, amount.value(), places) and fraction_of(result).size == places
  claim not result.is_empty() and not result.has('\n')

  sign = if amount.negative { "-" } else { "" }
  digits = amount.abs().decimal().pad_start(places + 1, '0')
  point = digits.size - places
  proof padded_digits(amount.magnitude.value(), places + 1)
  prove digits == decimal(amount.magnitude.value()).pad_start(places + 1, '0')
  proof figure_has_its_parts(amount.negative, digits.bytes[..point], digits.bytes[point..])
  prove digits.bytes[..point] + digits.bytes[point..] == digits
  if places == 0 { "{sign}{digits}" } else { "{sign}{digits[..point]}.{digits[point..]}" }
}

// The text is a figure whose value is exactly `units` / 10^`places`.
pub spec fn means(text: [u8], units: Int, places: Int) -> Bool {
  require places >= 0

  digits = value_of_digits(whole_of(text) + fraction_of(text), 10)
  signed = if text.first() == some('-') { -digits } else { digits }
  is_figure(text) and signed * 10.power(places) == units * 10.power(fraction_of(text).size)
}

// Some digits, which may have a minus sign before them, and a point and more digits after them.
spec fn is_figure(text: [u8]) -> Bool {
  (whole, fraction) = unsigned(text).cut('.')
  are_digits(whole) and if fraction is some(digits) { are_digits(digits) }
}

spec fn are_digits(text: [u8]) -> Bool {
  text.size > 0 and every byte in text { '0' <= byte <= '9' }
}

spec fn unsigned(text: [u8]) -> [u8] {
  if text.first() == some('-') { text[1..] } else { text }
}

spec fn whole_of(text: [u8]) -> [u8] { unsigned(text).cut('.').0 }
spec fn fraction_of(text: [u8]) -> [u8] { unsigned(text).cut('.').1 else [] }

// The figures with which a page opens and closes.
pub data Balance { brought: Integer, carried: Integer }

// Returns each page's balance. `page_ends` has the number of items so far at the end of each page.
pub fn carry(items: [Integer], page_ends: [Size]) -> List<Balance> {
  require every end in page_ends { end <= items.size }
  claim result.size == page_ends.size

  // Each carried total is the exact sum of the items before it.
  claim every page, balance in result {
    balance.carried.value() == exact_sum(items[..page_ends[page]])
  }

  // The first page opens with nothing, and each other with what the one before it carried.
  claim if result.first() is some(balance) { balance.brought.value() == 0 }
  claim every page in 1..result.size { result[page].brought == result[page - 1].carried }

  var balances = List<Balance>(), brought = Integer.from_int(0), start: Size = 0
  for end in page_ends {
    invariant start <= items.size and brought.value() == exact_sum(items[..start])

    carried = brought.add(total(items[start..end]))
    balances.push(Balance { brought, carried })
    brought = carried
    start = end
  }

  balances
}

fn total(items: [Integer]) -> Integer {
  claim result.value() == exact_sum(items)

  var sum = Integer.from_int(0)
  for amount in items { sum = sum.add(amount) }
  sum
}

pub spec fn exact_sum(items: [Integer]) -> Int { items.sum(amount => amount.value()) }
