import ./helpers { add, catch_up, drag, move, outline, three_replicas }

test "the later of two competing moves wins on both screens" {
  var (_, ann, bob) = three_replicas()
  ann.act(move("a", "done"), 2s)
  bob.act(move("a", "todo"), 1s)
  catch_up(edit ann, bob)
  catch_up(edit bob, ann)
  expect outline(ann.board) == "todo[b c] done[a] unsorted[]" and ann.board == bob.board
}

test "on a tie, the device that's listed later wins" {
  var (_, ann, bob) = three_replicas()
  ann.act(move("a", "done"), 1s)
  bob.act(move("a", "todo"), 1s)
  catch_up(edit ann, bob)
  expect outline(ann.board) == "todo[b c a] done[] unsorted[]"
}

test "a clock that's far ahead doesn't pin a card" {
  var (_, ann, bob) = three_replicas()
  bob.act(move("a", "done"), Duration.from_ms(Int.max_value()))
  catch_up(edit ann, bob)
  ann.act(move("a", "todo"), 1s)
  catch_up(edit bob, ann)
  expect outline(bob.board) == "todo[b c a] done[] unsorted[]"
}

test "a change waits for those that it depends on, and is applied once" {
  var (office, ann, bob) = three_replicas()
  office.act(:shorten, 1s)
  catch_up(edit ann, office)
  ann.act(move("c", "todo", :after("a")), 2s)
  [shortening, later_move] = ann.changes_since(bob.version) else panic("bob lacks two changes")
  bob.receive(later_move)
  expect outline(bob.board) == "todo[a b c] done[] unsorted[]"
  for change in [shortening, shortening, later_move, later_move] { bob.receive(change) }
  expect outline(bob.board) == "todo[a c b] done[] unsorted[]" and bob.journal == ann.journal
}

test "an offline move keeps its place while fresh keys grow to three letters and shrink again" {
  var (office, ann, _) = three_replicas()
  ann.act(move("c", "todo", :after("a")), 1s)
  for number in 0..700 { office.act(add("card{number}", "done"), 2s) }
  office.act(:shorten, 3s)
  expect office.board.cards["a"].key.size == 3

  var early = copy office
  catch_up(edit early, ann)
  expect outline(early.board).starts_with("todo[a c b] done[card0 card1 ")

  for number in 0..700 { office.act(:delete_card("card{number}"), 4s) }
  office.act(:shorten, 5s)
  expect office.board.cards["a"].key.size == 1

  catch_up(edit office, ann)
  expect outline(office.board) == "todo[a c b] done[] unsorted[]"
}

test "an action that makes no sense on this screen is refused" {
  var (_, ann, _) = three_replicas()
  ann.act(:delete_card("c"), 1s)
  ann.act(:delete_column("done"), 1s)
  expect ann.act(move("c", "todo"), 2s) fails :no_card("c")
  expect ann.act(:delete_card("c"), 2s) fails :no_card("c")
  expect ann.act(move("a", "todo", :after("c")), 2s) fails :no_card("c")
  expect ann.act(move("a", "done"), 2s) fails :no_column("done")
  expect ann.act(:delete_column("done"), 2s) fails :no_column("done")
  expect ann.act(move("a", "unsorted", :after("b")), 2s) fails :not_in_column("b", "unsorted")
  expect ann.act(add(each("a", "c"), "todo"), 2s) fails :name_used(_)
  expect ann.act(:add_column(each("todo", "done", "unsorted")), 2s) fails :name_used(_)
  expect ann.act(:delete_column("unsorted"), 2s) fails :deletes_fallback
  expect ann.act(:shorten, 2s) fails :not_designated
}

test "a drag adds cards, or takes a list, a range or a deleted column's cards" {
  var (_, ann, _) = three_replicas()
  ann.act(drag(:new_cards(["y", "x"]), "done"), 1s)
  ann.act(drag(:cards(["c", "x", "a"]), "done", :top), 2s)
  expect outline(ann.board) == "todo[b] done[c x a y] unsorted[]"

  ann.act(drag(:range("x", "y"), "todo", :after("b")), 3s)
  ann.act(drag(:range("b", "b"), "unsorted"), 4s)
  expect outline(ann.board) == "todo[x a y] done[c] unsorted[b]"

  for column in ["todo", "done"] { ann.act(:delete_column(column), 5s) }
  ann.act(:add_column("new"), 6s)
  ann.act(drag(:fallen("todo"), "new"), 7s)
  expect outline(ann.board).starts_with("new[x a y] ")
}

test "a drag beats every move that its screen showed, even if its clock is behind" {
  var (office, ann, bob) = three_replicas()
  office.act(move("a", "done"), 5s)
  bob.act(move("c", "done"), 9s)
  catch_up(edit ann, office)
  catch_up(edit ann, bob)
  ann.act(drag(:cards(["a", "c", "b"]), "unsorted"), 1s)
  catch_up(edit bob, ann)
  expect outline(bob.board) == "todo[] done[] unsorted[a c b]"
  expect bob.board.cards.all((_, card) => card.stamp.time == 9s)
}

test "a drag that makes no sense on this screen is refused whole" {
  var (_, ann, _) = three_replicas()
  ann.act(drag(:new_cards(["d", "gone"]), "done"), 1s)
  ann.act(:delete_card("gone"), 1s)
  ann.act(add("e", "unsorted"), 1s)
  before = copy ann
  expect ann.act(drag(:new_cards(["x", "a"]), "todo"), 2s) fails :name_used("a")
  expect ann.act(drag(:new_cards(["x", "gone"]), "todo"), 2s) fails :name_used("gone")
  expect ann.act(drag(:new_cards(["x", "y", "x"]), "todo"), 2s) fails :listed_twice("x")
  expect ann.act(drag(:new_cards(["x"]), "todo", :after("x")), 2s) fails :no_card("x")
  expect ann.act(drag(:new_cards([]), "todo"), 2s) fails :empty_list
  expect ann.act(drag(:cards([]), "todo"), 2s) fails :empty_list
  expect ann.act(drag(:cards(["a", "gone"]), "todo"), 2s) fails :no_card("gone")
  expect ann.act(drag(:cards(["a", "b", "b"]), "todo"), 2s) fails :listed_twice("b")
  expect ann.act(drag(:cards(["a"]), "later"), 2s) fails :no_column("later")
  expect ann.act(drag(:cards(["a"]), "todo", :after("d")), 2s) fails :not_in_column("d", "todo")
  expect ann.act(drag(:cards(["a", "d"]), "done", :after("d")), 2s) fails :after_dragged("d")
  expect ann.act(drag(:range("a", "c"), "todo", :after("b")), 2s) fails :after_dragged("b")
  expect ann.act(drag(:range("x", "a"), "todo"), 2s) fails :no_card("x")
  expect ann.act(drag(:range("a", "x"), "todo"), 2s) fails :no_card("x")
  expect ann.act(drag(:range("a", "d"), "todo"), 2s) fails :range_spans_columns("a", "d")
  expect ann.act(drag(:range("c", "a"), "done"), 2s) fails :range_reversed("c", "a")
  expect ann.act(drag(:fallen(each("todo", "unsorted", "x")), "done"), 2s) fails :none_fallen(_)
  expect ann == before
}
