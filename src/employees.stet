// Employee numbers, which spreadsheets tend to give more or fewer leading zeros.

// A number in the form that's compared, in which 099 is 99. It isn't for showing.
pub type Number = Text where not has_extra_zero(it)

fn has_extra_zero(text: Str) -> Bool {
  text.size > 1 and text[0] == '0' and text.bytes.all(byte => byte.is_digit())
}

pub fn number(written: Str) -> Number {
  // So the result is proved to be a Number, and not just checked.
  claim never panics

  // Only leading zeros are dropped, and only from a number that's all digits.
  claim written.ends_with(result)
  claim every at in 0..written.size - result.size { written[at] == '0' }
  claim result == written or (result.size > 0 and written.bytes.all(byte => byte.is_digit()))

  if not has_extra_zero(written) { return written }
  written[min(written.bytes.skip(0, "0"), written.size - 1)..]
}

expect number(each("99", "099", "0000099")) == "99"
expect number(each("0", "000")) == "0"
expect ["900", "E07", "07E", "0-7", "0 7", "+07", "0٧"].all(text => number(text) == text)
