import ./helpers { add, catch_up, drag, move, outline, three_replicas }
import ./replicas { Replica }

// Gives the times of each lost move and of what beat it.
fn losses(replica: Replica) -> List<(Duration, Duration)> {
  lost_moves(replica.journal).map(lost => (lost.stamp.time, lost.winner.stamp.time))
}

test "a move that was seen and then replaced didn't lose" {
  var (_, ann, bob) = three_replicas()
  ann.act(move("a", "done"), 1s)
  catch_up(edit bob, ann)
  bob.act(move("a", "todo"), 2s)
  bob.act(:delete_card("a"), 3s)
  expect losses(bob).is_empty()
}

test "of several moves made offline, only the last one loses" {
  var (_, ann, bob) = three_replicas()
  ann.act(move("a", "done"), 1s)
  ann.act(move("a", "todo"), 2s)
  bob.act(move("a", "done"), 3s)
  catch_up(edit ann, bob)
  expect losses(ann) == [(2s, 3s)]
}

test "a lost move is still reported after its card moves on" {
  var (_, ann, bob) = three_replicas()
  ann.act(move("a", "done"), 1s)
  bob.act(move("a", "todo"), 2s)
  catch_up(edit ann, bob)
  ann.act(move("a", "done"), 3s)
  expect losses(ann) == [(1s, 2s)]
}

test "a move leaves the list when it turns out that someone had seen it and replaced it" {
  var (_, ann, bob) = three_replicas()
  ann.act(move("a", "done"), 1s)
  bob.act(move("a", "todo"), 3s)
  catch_up(edit bob, ann)
  expect losses(bob) == [(1s, 3s)]

  ann.act(move("a", "unsorted"), 2s)
  catch_up(edit bob, ann)
  expect losses(bob) == [(2s, 3s)]
}

test "a move loses to a deletion that didn't see it, even an earlier one" {
  var (_, ann, bob) = three_replicas()
  ann.act(:delete_card("a"), 1s)
  bob.act(move("a", "done"), 2s)
  catch_up(edit bob, ann)
  expect losses(bob) == [(2s, 1s)] and outline(bob) == "todo[b c] done[] unsorted[]"
}

test "two devices that add the same name have made competing moves of one card" {
  var (_, ann, bob) = three_replicas()
  ann.act(add("d", "todo"), 1s)
  bob.act(add("d", "done"), 2s)
  catch_up(edit ann, bob)
  expect losses(ann) == [(1s, 2s)] and outline(ann) == "todo[a b c] done[d] unsorted[]"
}

test "each card of a drag loses by itself, and is listed in the drag's order" {
  var (_, ann, bob) = three_replicas()
  ann.act(drag(:cards(["c", "a", "b"]), "done"), 1s)
  bob.act(:delete_card("b"), 2s)
  bob.act(move("c", "todo"), 3s)
  catch_up(edit bob, ann)
  expect lost_moves(bob.journal).map(lost => lost.move.card) == ["c", "b"]
  expect losses(bob) == [(1s, 3s), (1s, 2s)] and outline(bob) == "todo[c] done[a] unsorted[]"
}

test "moving one card of a drag replaces only that card's move" {
  var (_, ann, bob) = three_replicas()
  ann.act(drag(:cards(["a", "b"]), "done"), 1s)
  ann.act(move("a", "unsorted"), 2s)
  bob.act(move("b", "todo"), 3s)
  catch_up(edit bob, ann)
  expect lost_moves(bob.journal).map(lost => lost.move.card) == ["b"]
}
