// Numbers that are spelled in base 26, with the letters a to z. Those of one width sort as the
// numbers do, so they serve as fresh keys, and as parts of a drag's keys.
import ./sort_keys { SortKey, dot, is_apart, maker_of }

// Returns the fewest letters that can spell a number.
pub fn letter_count(number: Size) -> Size {
  claim result == width_for(number)
  claim result >= 1 and 26.power(result) > number

  if number < 26 { 1 } else { 1 + letter_count(number / 26) }
}

// Spells a number in so many letters, where a stands for 0.
pub fn letters(number: Int, width: Size) -> List<u8> {
  require number >= 0
  claim result == spelled(number, width)

  if width == 0 { return [] }
  letters(number / 26, width - 1) + ['a' + u8(number % 26)]
}

// Returns so many ascending keys of one size, which are evenly spread. None is "aa…a".
pub fn spread_keys(count: Size) -> List<SortKey> {
  claim result.size == count
  claim every key in result { key[0] > dot and key.size == width_for(count) }
  claim every key in result {
    maker_of(key) is none and every c in key { 'a' <= c <= 'z' }
  }

  claim every j in 0..count {
    every i in 0..j { is_apart(result[i], result[j]) }
  }

  width = letter_count(count)
  step = 26.pow(width) / (count + 1)
  keys: List<SortKey> = List.filled_by(count, i => letters((i + 1) * step, width))
  prove every j in 0..count {
    every i in 0..j { is_apart(keys[i], keys[j]) }
  } by {
    spelling_keeps_order((i + 1) * step, (j + 1) * step, width)
  }

  keys
}

pub spec fn width_for(number: Int) -> Int {
  if number < 26 { 1 } else { 1 + width_for(number / 26) }
}

pub spec fn spelled(number: Int, width: Int) -> [u8] {
  claim result.size == max(width, 0) and every c in result { 'a' <= c <= 'z' }

  if width <= 0 { return [] }
  spelled(number / 26, width - 1) + [u8('a' + number.floor_mod(26))]
}

pub proof fn spelling_keeps_order(a: Int, b: Int, width: Int) {
  require 0 <= width, 0 <= a < b < 26.power(width)
  claim is_apart(spelled(a, width), spelled(b, width))
  decreases b

  if a / 26 < b / 26 { spelling_keeps_order(a / 26, b / 26, width - 1) }
}

pub proof fn width_is_enough(number: Size) {
  claim width_for(number) >= 1 and 26.power(width_for(number)) > number

  if number >= 26 { width_is_enough(number / 26) }
}
