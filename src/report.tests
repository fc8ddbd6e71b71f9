import ./helpers { add, move, settings, three_devices }
import ./random_runs { Mix, run_at_random }

fn perfect_network() -> Simulation { three_devices(settings(seed: 1, loss: 0, max_delay: 0s)) }

test "devices with the same board share a listing, and a crashed one has none" {
  var simulation = perfect_network()
  simulation.trigger(1, :crash)
  simulation.trigger(2, :offline)
  expect report(simulation) == """
    == At 0s: 0 packets sent, 0 lost, 1 crash ==

    office, bob (offline)
      COLUMN    CARD  KEY  LENGTH
      unsorted
      Keys: none, shortened 0 times
      Lost moves: none

    ann
      Crashed

    """
}

test "a report has keys, their lengths, fallen cards and both kinds of lost move" {
  var simulation = perfect_network()
  for column in ["todo", "done"] { simulation.act(0, :add_column(column)) }
  for card in ["a", "b", "c"] { simulation.act(0, add(card, "todo")) }
  simulation.trigger(1, :offline)
  simulation.act(1, move("a", "done"))
  simulation.act(1, move("b", "done"))
  simulation.act(1, move("c", "done"))
  simulation.act(2, move("a", "todo", :top))
  simulation.act(2, :delete_card("b"))
  simulation.act(2, :delete_column("done"))
  simulation.act(0, :shorten)
  simulation.trigger(1, :online)
  simulation.sync()
  expect report(simulation).cut('\n').1 == """

    office, ann, bob
      COLUMN    CARD  KEY   LENGTH
      todo      a     i          1
      unsorted  c     q.x1       4  from deleted column done
      Keys: longest 4, mean 2.5, shortened 1 time
      Lost moves:
        a: ann's move to done at 5ms lost to bob's move to todo at 8ms
        b: ann's move to done at 6ms lost to bob's deletion at 9ms

    """
}

test "a brief report lists devices together even if their keys differ" {
  var simulation = perfect_network()
  for column in ["todo", "done"] { simulation.act(0, :add_column(column)) }
  for card in ["a", "b"] { simulation.act(0, add(card, "todo")) }
  simulation.trigger(1, :offline)
  simulation.trigger(2, :crash)
  simulation.act(0, :shorten)
  expect report(simulation).contains("\nann (offline)\n")
  expect report(simulation, :brief) == """
    == Boards ==

    office, ann (offline)
      todo: a b
      done:
      unsorted:
      Lost moves: none

    bob
      Crashed

    """
}

// Returns the lines that a report has under this device's name.
fn lines_for(device: Device, text: Str) -> List<Str> {
  for listing in text.split_text("\n\n") {
    lines = listing.lines()
    if lines[0].contains(device.name) { return copy lines[1..] }
  }

  panic("a report lists every device")
}

// A lost move's card is on the board above it, or else its line names the card's first deletion.
fn expect_gone_cards_explained(simulation: Simulation, detail: Detail) {
  text = report(simulation, detail)
  for device in simulation.devices {
    node = device.node() else continue
    lines = lines_for(device, text)
    heading = lines.find_where(line => line.contains("Lost moves:")) else panic("it's always there")
    for line in lines[heading + 1..] {
      card = line.trim().cut(':').0
      is_shown = lines[..heading].any(row => row.words().has(card))
      expect line.count("delet") == if is_shown { 0 } else { 1 }

      deletions = node.replica.journal.filter(change => change.effect == :delete_card(card))
      first = deletions.map(change => change.stamp).min() else continue
      who = simulation.devices[first.device].name
      expect line.ends_with(" lost to {who}'s deletion at {first.time}")
        or line.ends_with(" (card deleted by {who} at {first.time})")
    }
  }
}

test "no screen sends anyone to look for a card that's gone, or calls a live one deleted" (
  seed: Int,
) {
  var simulation = three_devices(settings(seed, max_key_size: 3))
  mix = Mix { drags: 0.3, clearings: 0.025, extra_deletions: 0.1 }
  run_at_random(edit simulation, seed, steps: 350, mix, (current, taken) => {
    if taken is none { return }
    for detail in Detail.all { expect_gone_cards_explained(current, detail) }
  })
}
