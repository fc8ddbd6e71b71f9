import ./helpers { key }
import ./sort_keys { between, key_text }

fn translate_example(text: Str) -> Text {
  example = Translation(["wzzu1", "g0", "wzzn1", "g0"].map(listed => key(listed)))
  key_text(example.translate(key(text)))
}

test translate_example {
  "g0"    => "g"
  "wzzn1" => "m"
  "wzzu1" => "s"
  "d2"    => ".d2"
  "p2"    => "g.p2"
  "wzzr2" => "m.r2"
  "y2"    => "s.y2"
}

test fresh_key_size {
  0   => 1
  25  => 1
  26  => 2
  675 => 2
  676 => 3
}

test "an empty board's translation still covers late keys" {
  expect key_text(Translation([]).translate(key("n1"))) == ".n1"
}

test "keys stay in order, whichever of them were listed" (drops: List<(u8, u8, Bool)>) {
  var keys = List<SortKey>(), listed = List<SortKey>()
  for (choice, device, is_listed) in drops {
    at = Int(choice) % (keys.size + 1)
    keys.insert(at, between(keys.get(at - 1), keys.get(at), device))
    if is_listed { listed.push(keys[at]) }
  }

  translation = Translation(listed)
  expect every i in 1..keys.size {
    translation.translate(keys[i - 1]) < translation.translate(keys[i])
  }
}

test "fresh keys are in order when they only just fit" {
  count = each(25, 26, 675, 676)
  keys = List.filled_by(count, i => key("n{i.zero_pad(3)}"))
  translation = Translation(keys)
  fresh = keys.map(listed => translation.translate(listed))
  expect every i in 1..count {
    fresh[i - 1] < fresh[i] and fresh[i].size == fresh_key_size(count)
  }
}
