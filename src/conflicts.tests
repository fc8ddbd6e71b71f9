import ./helpers { add, catch_up, drag, move, outline, three_replicas }
import ./replicas { Replica }

// Gives the times of each lost move and of what beat it.
fn losses(replica: Replica) -> List<(Duration, Duration)> {
  lost_moves(replica.journal).map(lost => (lost.stamp.time, lost.winner.stamp.time))
}

test "a move that was seen and then replaced didn't lose" {
  var (_, ann, bob) = three_replicas()
  ann.act(move("a", "done"), 1s)
  catch_up(edit bob, ann)
  bob.act(move("a", "todo"), 2s)
  bob.act(:delete_card("a"), 3s)
  expect losses(bob).is_empty()
}

test "of several moves made offline, only the last one loses" {
  var (_, ann, bob) = three_replicas()
  ann.act(move("a", "done"), 1s)
  ann.act(move("a", "todo"), 2s)
  bob.act(move("a", "done"), 3s)
  catch_up(edit ann, bob)
  expect losses(ann) == [(2s, 3s)]
}

test "a lost move is still reported after its card moves on" {
  var (_, ann, bob) = three_replicas()
  ann.act(move("a", "done"), 1s)
  bob.act(move("a", "todo"), 2s)
  catch_up(edit ann, bob)
  ann.act(move("a", "done"), 3s)
  expect losses(ann) == [(1s, 2s)]
}

test "a move leaves the list when it turns out that someone had seen it and replaced it" {
  var (_, ann, bob) = three_replicas()
  ann.act(move("a", "done"), 1s)
  bob.act(move("a", "todo"), 3s)
  catch_up(edit bob, ann)
  expect losses(bob) == [(1s, 3s)]

  ann.act(move("a", "unsorted"), 2s)
  catch_up(edit bob, ann)
  expect losses(bob) == [(2s, 3s)]
}

test "a move loses to a deletion that didn't see it, even an earlier one" {
  var (_, ann, bob) = three_replicas()
  ann.act(:delete_card("a"), 1s)
  bob.act(move("a", "done"), 2s)
  catch_up(edit bob, ann)
  expect losses(bob) == [(2s, 1s)] and outline(bob.board) == "todo[b c] done[] unsorted[]"
}

test "two devices that add the same name have made competing moves of one card" {
  var (_, ann, bob) = three_replicas()
  ann.act(add("d", "todo"), 1s)
  bob.act(add("d", "done"), 2s)
  catch_up(edit ann, bob)
  expect losses(ann) == [(1s, 2s)] and outline(ann.board) == "todo[a b c] done[d] unsorted[]"
}

test "each card of a drag loses by itself, and is listed in the drag's order" {
  var (_, ann, bob) = three_replicas()
  ann.act(drag(:cards(["c", "a", "b"]), "done"), 1s)
  bob.act(:delete_card("b"), 2s)
  bob.act(move("c", "todo"), 3s)
  catch_up(edit bob, ann)
  expect lost_moves(bob.journal).map(lost => lost.move.card) == ["c", "b"]
  expect losses(bob) == [(1s, 3s), (1s, 2s)] and outline(bob.board) == "todo[c] done[a] unsorted[]"
}

test "moving one card of a drag replaces only that card's move" {
  var (_, ann, bob) = three_replicas()
  ann.act(drag(:cards(["a", "b"]), "done"), 1s)
  ann.act(move("a", "unsorted"), 2s)
  bob.act(move("b", "todo"), 3s)
  catch_up(edit bob, ann)
  expect lost_moves(bob.journal).map(lost => lost.move.card) == ["b"]
}

// Ann's move of a at 1s has lost to Bob's at 3s. They both list that, and the office has heard of
// neither move.
fn after_one_loss() -> (Replica, Replica, Replica) {
  var (office, ann, bob) = three_replicas()
  ann.act(move("a", "done"), 1s)
  bob.act(move("a", "todo"), 3s)
  catch_up(edit ann, bob)
  catch_up(edit bob, ann)
  (office, ann, bob)
}

test "a clearing empties its own list at once, and another's when it arrives" {
  var (_, ann, bob) = after_one_loss()
  board = ann.board
  ann.act(:clear_lost_moves, 4s)
  expect losses(ann).is_empty() and losses(bob) == [(1s, 3s)]

  catch_up(edit bob, ann)
  expect losses(bob).is_empty() and ann.board == board and bob.board == board
}

test "a cleared move stays cleared when it gets another winner, whose own loss is listed" {
  var (office, ann, _) = after_one_loss()
  office.act(move("a", "unsorted"), 2s)
  ann.act(:clear_lost_moves, 4s)
  catch_up(edit ann, office)
  expect losses(ann) == [(2s, 3s)]
}

test "a clearing leaves a loss that its device hadn't heard of" {
  var (office, ann, _) = after_one_loss()
  office.act(:clear_lost_moves, 4s)
  catch_up(edit ann, office)
  expect losses(ann) == [(1s, 3s)]
}

test "a move that stood at a clearing is listed when it loses, even if part of its drag was cleared" {
  var (office, ann, bob) = three_replicas()
  ann.act(drag(:cards(["a", "b"]), "done"), 1s)
  bob.act(move("a", "todo"), 2s)
  office.act(each(move("b", "todo"), :delete_card("b")), 3s)
  catch_up(edit ann, bob)
  ann.act(:clear_lost_moves, 4s)
  catch_up(edit ann, office)
  expect losses(ann) == [(1s, 3s)]
}

test "clearings that are made at once add up" {
  var (office, ann, bob) = after_one_loss()
  ann.act(move("b", "done"), 4s)
  bob.act(move("c", "done"), 5s)
  office.act(drag(:cards(["b", "c"]), "unsorted"), 6s)
  catch_up(edit ann, office)
  catch_up(edit bob, office)
  expect losses(ann) == [(1s, 3s), (4s, 6s)] and losses(bob) == [(1s, 3s), (5s, 6s)]

  ann.act(:clear_lost_moves, 7s)
  bob.act(:clear_lost_moves, 7s)
  catch_up(edit ann, bob)
  catch_up(edit bob, ann)
  expect losses(ann).is_empty() and losses(bob).is_empty()
}
