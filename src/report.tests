import ./helpers { add, move }
import ./network { Conditions }
import ./simulation { Settings }

fn perfect_network() -> Simulation {
  conditions = Conditions { loss: 0, max_delay: 0s }
  Simulation(["office", "ann", "bob"], Settings { seed: 1, conditions, max_key_size: 12 })
}

test "devices with the same board share a listing, and a crashed one has none" {
  var simulation = perfect_network()
  simulation.trigger(1, :crash)
  simulation.trigger(2, :offline)
  expect report(simulation) == """
    == At 0s: 0 packets sent, 0 lost, 1 crash ==

    office, bob (offline)
      COLUMN    CARD  KEY  LENGTH
      unsorted
      Keys: none, shortened 0 times
      Lost moves: none

    ann
      Crashed

    """
}

test "a report has keys, their lengths, fallen cards and both kinds of lost move" {
  var simulation = perfect_network()
  for column in ["todo", "done"] { simulation.act(0, :add_column(column)) }
  for card in ["a", "b", "c"] { simulation.act(0, add(card, "todo")) }
  simulation.trigger(1, :offline)
  simulation.act(1, move("a", "done"))
  simulation.act(1, move("b", "done"))
  simulation.act(1, move("c", "done"))
  simulation.act(2, move("a", "todo", :top))
  simulation.act(2, :delete_card("b"))
  simulation.act(2, :delete_column("done"))
  simulation.act(0, :shorten)
  simulation.trigger(1, :online)
  simulation.sync()
  expect report(simulation).cut('\n').1 == """

    office, ann, bob
      COLUMN    CARD  KEY   LENGTH
      todo      a     i          1
      unsorted  c     q.x1       4  from deleted column done
      Keys: longest 4, mean 2.5, shortened 1 time
      Lost moves:
        a: ann's move to done at 5ms lost to bob's move to todo at 8ms
        b: ann's move to done at 6ms lost to bob's deletion at 9ms

    """
}

test "a brief report lists devices together even if their keys differ" {
  var simulation = perfect_network()
  for column in ["todo", "done"] { simulation.act(0, :add_column(column)) }
  for card in ["a", "b"] { simulation.act(0, add(card, "todo")) }
  simulation.trigger(1, :offline)
  simulation.trigger(2, :crash)
  simulation.act(0, :shorten)
  expect report(simulation).contains("\nann (offline)\n")
  expect report(simulation, :brief) == """
    == Boards ==

    office, ann (offline)
      todo: a b
      done:
      unsorted:
      Lost moves: none

    bob
      Crashed

    """
}
