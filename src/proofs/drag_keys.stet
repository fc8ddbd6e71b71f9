part of drag_keys

proof fn width_is_enough(number: Size) {
  claim width_for(number) >= 1 and 26.power(width_for(number)) > number

  if number >= 26 { width_is_enough(number / 26) }
}
