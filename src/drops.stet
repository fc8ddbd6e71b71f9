// Chooses the keys for cards that are dropped on a screen.
import ./boards { Board }
import ./drag_keys { is_label_of, keys_under, label_between }
import ./sort_keys { SortKey, between, label_end, maker_of, stays_apart }
import ./spelling { width_for }

// Where in a column a card is dropped.
pub type Spot = top | bottom | after(Text)

// Whether a key sorts at this spot, among the cards that the board shows in the column.
pub spec fn is_at_spot(board: Board, column: Str, spot: Spot, key: SortKey) -> Bool {
  every _, card in board.cards {
    if board.shown_in(card) == column {
      match spot {
        :top => key < card.key
        :bottom => card.key < key
        :after(name) =>
          board.cards.get(name) is some(above) and (card.key < key) == (card.key <= above.key)
      }
    }
  }
}

// How much longer than its neighbors' a key may be, on a board with so many cards: a letter and the
// device's number, and as much again each time that the cards double.
spec fn allowance(card_count: Int, device: Size) -> Int {
  claim result >= 1 + "{device}".size

  1 + "{device}".size + if card_count > 0 { allowance(card_count / 2, device) } else { 0 }
}

// Returns a key between those of the spot's neighbors.
pub fn key_for_drop(board: Board, column: Str, spot: Spot, device: Size) -> SortKey {
  require if spot is :after(name) {
    board.cards.get(name) is some(card) and board.shown_in(card) == column
  }

  claim is_at_spot(board, column, spot, result)
  claim every _, card in board.cards { card.key != result }
  claim maker_of(result) == device
  claim has_shown_labels(board, result)

  // A key is only long if one in its own column is, however long those in other columns are.
  spec excess = result.size - allowance(board.cards.size, device)
  claim excess <= 0
    or any _, card in board.cards { board.shown_in(card) == column and excess <= card.key.size }

  above = key_above(board, column, spot)
  free_key(board, above, next_key(board, column, above), device)
}

// Returns keys that put so many cards side by side at the spot. `number` is that of the device's
// next change.
pub fn keys_for_drag(
  board: Board,
  column: Str,
  spot: Spot,
  count: Size,
  device: Size,
  number: Size,
) -> List<SortKey> {
  require if spot is :after(name) {
    board.cards.get(name) is some(card) and board.shown_in(card) == column
  }

  claim result.size == count
  claim every key in result {
    is_at_spot(board, column, spot, key) and maker_of(key) == device
  }

  claim every j in 0..count {
    every i in 0..j { result[i] < result[j] }
  }

  // They share a label that names this change, and any other that they have is on the screen.
  claim any size: Size { have_label(board, result, size, device, number) }

  // Beyond a key in their own column, they only take room for the numbers.
  spec room = 2 * "{device}".size + width_for(number) + width_for(count) + 2
  claim every key in result {
    key.size <= room or any _, card in board.cards {
      board.shown_in(card) == column and key.size - room <= card.key.size
    }
  }

  // No card is among them, even one that's in another column and may fall back with them.
  claim every _, card in board.cards {
    (every key in result { card.key < key }) or every key in result { key < card.key }
  }

  above = key_above(board, column, spot)
  below = next_key(board, column, above)
  label = label_between(above, below, device, number)
  if board.cards.any((_, card) => card.key.starts_with(label)) {
    panic("no two changes have the same device and number")
  }

  keys = keys_under(label, count, device)

  // Whatever follows the label, a key is still in the gap. Saying so keeps the proof quick.
  prove every key in keys { is_between(key, above, below) } by {
    if below is some(end) { stays_apart(label, end, key[label.size..], []) }
  }

  prove have_label(board, keys, label.size, device, number)
  keys
}

// Each label that the key starts with is one that a card on this screen has.
pub spec fn has_shown_labels(board: Board, key: [u8]) -> Bool {
  every i in 0..key.size {
    if key[i] == label_end {
      any _, card in board.cards { key[..i + 1].is_prefix_of(card.key) }
    }
  }
}

pub spec fn have_label(
  board: Board,
  keys: [SortKey],
  size: Size,
  device: Size,
  number: Size,
) -> Bool {
  every key in keys {
    0 < size <= key.size
      and key[..size].is_prefix_of(keys[0])
      and is_label_of(key[..size], device, number)
      and has_shown_labels(board, key[..size - 1])
      and every i in size..key.size { key[i] != label_end }
  }
}

fn key_above(board: Board, column: Str, spot: Spot) -> SortKey? {
  match spot {
    :top => none
    :bottom => last_key(board, column)
    :after(name) => copy board.cards[name].key
  }
}

// Avoids the keys in other columns too, since deleting columns brings their cards together, and
// nothing could be dropped between two cards with one key.
fn free_key(board: Board, above: SortKey?, below: SortKey?, device: Size) -> SortKey {
  require if above is some(start) and below is some(end) { start < end }
  claim is_between(result, above, below) and maker_of(result) == device
  claim every _, card in board.cards { card.key != result }
  claim result.size <= longer_size(above, below) + allowance(board.cards.size, device)
  claim if is_on_board(board, above) { has_shown_labels(board, result) }
  claim terminates

  var low: SortKey? = above, high: SortKey? = below
  spec var in_the_way: Int = board.cards.size
  loop {
    invariant if above is some(start) { low is some(key) and start <= key }
    invariant if below is some(end) { high is some(key) and key <= end }
    invariant if is_on_board(board, above) { is_on_board(board, low) }
    invariant count_between(board, low, high) <= in_the_way
    invariant longer_size(low, high) + allowance(in_the_way, device)
      <= longer_size(above, below) + allowance(board.cards.size, device)
    decreases in_the_way

    key = between(low, high, device)
    if not board.cards.any((_, card) => card.key == key) { return key }

    // Try again on the emptier side, which leaves at most half as many keys in the way.
    prove count_between(board, low, key) + count_between(board, key, high)
      < count_between(board, low, high)
    spec in_the_way /= 2
    if count_between(board, low, key) < count_between(board, key, high) {
      high = key
    } else {
      low = key
    }
  }
}

spec fn is_on_board(board: Board, limit: SortKey?) -> Bool {
  if limit is some(key) {
    any _, card in board.cards { card.key == key }
  }
}

spec fn longer_size(a: SortKey?, b: SortKey?) -> Int { max(a?.size else 0, b?.size else 0) }

fn count_between(board: Board, low: SortKey?, high: SortKey?) -> Size {
  board.cards.count((_, card) => is_between(card.key, low, high))
}

fn is_between(key: SortKey, low: SortKey?, high: SortKey?) -> Bool {
  is_after(key, low) and if high is some(end) { key < end } else { true }
}

fn last_key(board: Board, column: Str) -> SortKey? {
  claim if result is some(last) { is_in_column(board, column, last) }
  claim every _, card in board.cards {
    if board.shown_in(card) == column { result is some(last) and card.key <= last }
  }

  var last: SortKey? = none
  for _, card in board.cards {
    if is_after(card.key, last) and board.shown_in(card) == column { last = card.key }
  }

  last
}

// Returns the column's first key after `start`.
fn next_key(board: Board, column: Str, start: SortKey?) -> SortKey? {
  claim if result is some(next) { is_after(next, start) and is_in_column(board, column, next) }
  claim every _, card in board.cards {
    if is_after(card.key, start) and board.shown_in(card) == column {
      result is some(next) and next <= card.key
    }
  }

  var next: SortKey? = none
  for _, card in board.cards {
    if next is some(best) and best <= card.key { continue }
    if is_after(card.key, start) and board.shown_in(card) == column { next = card.key }
  }

  next
}

spec fn is_in_column(board: Board, column: Str, key: SortKey) -> Bool {
  any _, card in board.cards { card.key == key and board.shown_in(card) == column }
}

fn is_after(key: SortKey, start: SortKey?) -> Bool {
  if start is some(low) { low < key } else { true }
}
