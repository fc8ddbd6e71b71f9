import ./helpers { outline }
import ./sort_keys { key_text }

fn at(seconds: Int) -> Stamp { Stamp { time: seconds * 1s, device: 0, number: 0 } }

fn Board.put(edit self, card: Str, column: Str, key: Str, seconds: Int, epoch: Size = 0) {
  @place(Move { card, column, key: copy key.bytes, epoch }, at(seconds))
}

fn example() -> Board {
  var board = Board()
  board.add_column("done", at(2))
  board.add_column("todo", at(1))
  board.put("b", "todo", "u0", 3)
  board.put("a", "todo", "n0", 4)
  board
}

test "columns are shown oldest first, and cards by their keys" {
  expect outline(example()) == "todo[a b] done[] unsorted[]"
}

test "the later move wins, even if it arrives first" {
  var board = example()
  board.put("a", "done", "g1", 9)
  board.put("a", "todo", "x2", 8)
  expect outline(board) == "todo[b] done[a] unsorted[]"
}

test "a deleted card stays deleted" {
  var board = example()
  board.delete_card("a")
  board.put("a", "done", "g1", 9)
  expect outline(board) == "todo[b] done[] unsorted[]"
}

test "cards that were in a deleted column, or are moved into it later, fall back" {
  var board = example()
  board.delete_column("todo")
  board.add_column("todo", at(8))
  board.put("c", "todo", "r1", 9)
  expect outline(board) == "done[] unsorted[a c b]"
}

test "the fallback column can't be deleted or doubled" {
  var board = example()
  board.add_column(fallback, at(5))
  board.delete_column(fallback)
  board.put("a", fallback, "g1", 9)
  expect outline(board) == "todo[b] done[] unsorted[a]"
}

fn Board.key_of(self, card: Str) -> Text { key_text(@cards[card].key) }

test "shortening gives every card a short key" {
  var board = example()
  board.put("c", "todo", "n0n0n0n1", 5)
  board.shorten(Frozen.of(board.fresh_keys()))
  expect outline(board) == "todo[a c b] done[] unsorted[]"
  expect ["a", "c", "b"].map(card => board.key_of(card)) == ["g", "m", "s"]
}

test "a move that's two shortenings late gets the key that it would have got on time" {
  var late = example(), on_time = example()
  on_time.put("c", "todo", "r1", 5)
  for _ in 0..2 {
    translation = Frozen.of(late.fresh_keys())
    late.shorten(translation)
    on_time.shorten(translation)
  }

  late.put("c", "todo", "r1", 5)
  expect outline(late) == "todo[a c b] done[] unsorted[]"
  expect late.key_of("c") == "i.i.r1" and late == on_time
}

test "a move under the new keys isn't translated again" {
  var board = example()
  board.shorten(Frozen.of(board.fresh_keys()))
  board.put("c", "todo", "m1", 5, epoch: 1)
  expect board.key_of("c") == "m1" and outline(board) == "todo[a c b] done[] unsorted[]"
}

test "each of a change's moves wins or loses by itself" {
  var board = example()
  board.put("a", "todo", "x2", 9)
  board.delete_card("b")
  moves =
    ["d", "a", "b", "c"].map(card => Move { card, column: "done", key: copy card.bytes, epoch: 0 })
  board.place_all(moves, at(8))
  expect outline(board) == "todo[a] done[c d] unsorted[]"
}
