import ./boards { Move, Stamp, fallback }

fn drop_card(edit board: Board, card: Str, column: Str, spot: Spot, time: Duration) {
  key = key_for_drop(board, column, spot, 0)
  board.place(Move { card, column, key, epoch: 0 }, Stamp { time, device: 0, number: 0 })
}

fn with_columns(names: [Str]) -> Board {
  var board = Board()
  for number, name in names {
    board.add_column(name, Stamp { time: 0s, device: 0, number })
  }

  board
}

test "a card goes to the top, to the bottom or after another" {
  var board = with_columns(["todo"])
  drop_card(edit board, "a", "todo", :bottom, 1s)
  drop_card(edit board, "b", "todo", :bottom, 2s)
  drop_card(edit board, "c", "todo", :top, 3s)
  drop_card(edit board, "d", "todo", :after("a"), 4s)
  expect board.view()[0].cards == ["c", "a", "d", "b"]
}

test "a card fits between two that fell back from different columns" {
  var board = with_columns(["left", "right"])
  drop_card(edit board, "a", "left", :bottom, 1s)
  drop_card(edit board, "b", "right", :bottom, 2s)
  board.delete_column("left")
  board.delete_column("right")
  drop_card(edit board, "c", fallback, :after("a"), 3s)
  drop_card(edit board, "d", fallback, :bottom, 4s)
  expect board.view()[0].cards == ["a", "c", "b", "d"]
}

test "a crowded column doesn't lengthen another's keys" {
  var board = with_columns(["busy", "quiet"])
  for second in 0..30 {
    drop_card(edit board, "card{second}", "busy", :top, second * 1s)
  }

  drop_card(edit board, "a", "quiet", :top, 1m)
  expect board.cards["card29"].key.size > 6 and board.cards["a"].key.size == 2
}

test "a long column doesn't lengthen the first key of an empty one" {
  var board = with_columns(["busy", "quiet"])
  for second in 0..100 {
    drop_card(edit board, "card{second}", "busy", :bottom, second * 1s)
  }

  drop_card(edit board, "a", "quiet", each(Spot.top, Spot.bottom), 1h)
  expect board.cards["card99"].key.size > 20
  expect board.cards["a"].key.size == 2
}

fn drag_cards(edit board: Board, cards: [Text], column: Str, spot: Spot, number: Size) {
  keys = keys_for_drag(board, column, spot, cards.size, 0, number)
  moves =
    List.filled_by(cards.size, at => Move { card: cards[at], column, key: keys[at], epoch: 0 })
  board.place_all(moves, Stamp { time: 1h, device: 0, number })
}

test "a drag goes to the top, to the bottom or after a card, even one of another drag" {
  var board = with_columns(["todo"])
  drag_cards(edit board, ["b", "a"], "todo", :bottom, 1)
  drag_cards(edit board, ["c", "d"], "todo", :bottom, 2)
  drag_cards(edit board, ["e"], "todo", :top, 3)
  drag_cards(edit board, ["f", "g"], "todo", :after("b"), 4)
  expect board.view()[0].cards == ["e", "b", "f", "g", "a", "c", "d"]
}

test "drags that fall back from different columns don't interleave with each other or older cards" {
  var board = with_columns(["old", "left", "right"])
  drop_card(edit board, "a", "old", :bottom, 1s)
  drop_card(edit board, "c", "old", :bottom, 2s)
  drop_card(edit board, "b", "old", :after("a"), 3s)
  drag_cards(edit board, ["l1", "l2", "l3"], "left", :bottom, 6)
  drag_cards(edit board, ["r1", "r2", "r3"], "right", :bottom, 7)
  for column in ["old", "left", "right"] { board.delete_column(column) }
  expect board.view()[0].cards == ["a", "l1", "l2", "l3", "r1", "r2", "r3", "b", "c"]
}

test "a drag of 1,000 cards has keys of at most 20 characters" {
  keys = keys_for_drag(with_columns(["todo"]), "todo", :bottom, 1000, each(0, 99_999), 1)
  expect keys.size == 1000 and keys.all(key => key.size <= 20)
}
