import ./helpers { key, limit }

// An empty text stands for no limit.
fn key_between(low: Str, high: Str, device: Size) -> Text {
  key_text(between(limit(low), limit(high), device))
}

test key_between {
  "", "", 0     => "n0"
  "n0", "", 1   => "u1"
  "", "n0", 12  => "g12"
  "c", "d", 1   => "cn1"
  "n1", "n2", 0 => "n1n0"
  "", "a0", 1   => ".n1"
  "z", "", 1    => "zn1"
  "c", "c.2", 1 => "c..n1"
  "c", "cb", 1  => "ca1"
}

test "two devices that drop cards in one gap leave room between them" {
  first = between(key("c"), key("d"), 1)
  second = between(key("c"), key("d"), 11)
  middle = between(first, second, 2)
  expect first < middle and middle < second
}

test "there's room for a card wherever it's dropped" (drops: List<(u8, u8)>) {
  var keys = List<SortKey>()
  for (choice, device) in drops {
    at = Int(choice) % (keys.size + 1)
    keys.insert(at, between(keys.get(at - 1), keys.get(at), device))
  }

  expect every i in 1..keys.size { keys[i - 1] < keys[i] }
}
