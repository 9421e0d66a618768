// Lemmas about decimal digits.
part of amounts

// `kept` is as much of the fraction as there are places for, and the rest of it is zeros.
proof fn padding_keeps_value(whole: [u8], fraction: [u8], kept: [u8], places: Int) {
  require places >= 0, fraction.size == 0 or are_digits(fraction)
  require kept == fraction[..min(places, fraction.size)]
  require every digit in fraction[kept.size..] { digit == '0' }
  claim kept.pad_end(places, '0') == kept + repeated_byte('0', places - kept.size)
  claim value_of_digits(whole + kept.pad_end(places, '0'), 10) * 10.power(fraction.size)
    == value_of_digits(whole + fraction, 10) * 10.power(places)

  ascii_counts_bytes(kept)
  padding = repeated_byte('0', places - kept.size)
  prove whole + kept.pad_end(places, '0') == (whole + kept) + padding
  zeros_scale(whole + kept, padding)
  zeros_scale(whole + kept, fraction[kept.size..])
  power_of_sum(10, kept.size, places - kept.size)
  power_of_sum(10, kept.size, fraction.size - kept.size)
}

proof fn padded_digits(number: Int, width: Int) {
  require number >= 0

  spec digits = decimal(number).pad_start(width, '0')
  claim are_digits(digits) and digits.size >= width and value_of_digits(digits, 10) == number

  ascii_counts_bytes(decimal(number))
  leading_zeros_add_nothing(repeated_byte('0', width - decimal(number).size), decimal(number))
}

proof fn ascii_counts_bytes(text: [u8]) {
  require every byte in text { byte < 128 }
  claim text.char_count() == text.size
}

proof fn figure_has_its_parts(is_negative: Bool, whole: [u8], fraction: [u8]) {
  require are_digits(whole), fraction.size == 0 or are_digits(fraction)

  spec body = if fraction.size == 0 { whole } else { whole + ['.'] + fraction }
  spec text = if is_negative { ['-'] + body } else { body }
  claim is_figure(text) and whole_of(text) == whole and fraction_of(text) == fraction
  claim (text.first() == some('-')) == is_negative

  prove unsigned(text) == body
}

proof fn zeros_scale(digits: [u8], zeros: [u8]) {
  require every byte in zeros { byte == '0' }
  claim value_of_digits(digits + zeros, 10) == value_of_digits(digits, 10) * 10.power(zeros.size)

  if zeros.size > 0 { zeros_scale(digits, zeros[..zeros.size - 1]) }
}

proof fn leading_zeros_add_nothing(zeros: [u8], digits: [u8]) {
  require every byte in zeros { byte == '0' }
  claim value_of_digits(zeros + digits, 10) == value_of_digits(digits, 10)

  if digits.size > 0 {
    leading_zeros_add_nothing(zeros, digits[..digits.size - 1])
  } else {
    zeros_scale([], zeros)
  }
}
