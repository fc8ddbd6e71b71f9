import ./sort_keys { key_text }

fn shortest_spelling(number: Size) -> Text { key_text(letters(number, letter_count(number))) }

test shortest_spelling {
  0   => "a"
  25  => "z"
  26  => "ba"
  675 => "zz"
  676 => "baa"
}
