import ./boards { Board, MoveId }
import ./conflicts { lost_move_ids, lost_moves }
import ./helpers { add, move, outline, settings, three_devices }
import ./journals { Change }
import ./random_runs { Mix, Taken, run_at_random }
import ./replicas { Replica }

fn Simulation.replica(self, device: Size) -> read Replica {
  node = @devices[device].node() else panic("the device is running")
  node.replica
}

test "an offline device is cut off until it's back" (seed: Int) {
  var simulation = three_devices(settings(seed))
  simulation.trigger(1, :offline)
  simulation.act(1, add("a", "unsorted"))
  simulation.act(2, :add_column("todo"))
  simulation.sync()
  expect outline(simulation.replica(0).board) == "todo[] unsorted[]"
  expect outline(simulation.replica(1).board) == "unsorted[a]"

  simulation.trigger(1, :online)
  simulation.sync()
  expect outline(simulation.replica(each(0..3)).board) == "todo[] unsorted[a]"
}

test "moves spread while the designated node is down, and it shortens keys once it's back" (
  seed: Int,
) {
  var simulation = three_devices(settings(seed, max_key_size: 3))
  simulation.trigger(0, :crash)
  expect simulation.act(0, :shorten) fails IsDown {}
  simulation.act(1, add("a", "unsorted"))
  simulation.act(1, add("b", "unsorted"))
  for _ in 0..20 {
    for card in ["a", "b"] { simulation.act(1, move(card, "unsorted", :top)) }
  }

  simulation.sync()
  expect outline(simulation.replica(2).board) == "unsorted[b a]"
  expect simulation.replica(2).board.cards["b"].key.size > 3

  simulation.trigger(0, :restart)
  simulation.sync()
  expect outline(simulation.replica(2).board) == "unsorted[b a]"
  expect simulation.replica(2).board.cards.all((_, card) => card.key.size <= 3)
}

// Each of the change's cards has got its move, a later one or a deletion, or else none has its
// move.
fn has_all_or_none(board: Board, change: Change) -> Bool {
  :place_cards(moves) = change.effect else return true
  stamps = moves
    .filter(move => not board.deleted_cards.has(move.card))
    .map(move => board.cards.get(move.card)?.stamp)
  stamps.all(stamp => stamp is some(shown) and shown >= change.stamp)
    or not stamps.has(change.stamp)
}

fn Simulation.bring_all_back(edit self) {
  for device in 0..@devices.size {
    @trigger(device, :restart)
    @trigger(device, :online)
  }

  @sync()
}

test "whatever is lost, delayed or crashes, every action reaches every device once, and whole" (
  seed: Int,
) {
  var simulation = three_devices(settings(seed, max_key_size: 3)), made = List<Frozen<Change>>()
  mix = Mix { drags: each(0.0, 0.4) }
  run_at_random(edit simulation, seed, steps: 150, mix, (current, taken) => {
    if taken is some(Taken { before, .. }) {
      made.push(current.replica(before.device).journal[before.journal.size])
    }

    for device in current.devices {
      node = device.node() else continue
      cards = node.replica.board.cards
      expect Set.of(cards.map((_, card) => card.key)).size == cards.size
      expect made.all(change => has_all_or_none(node.replica.board, change))
    }
  })

  simulation.bring_all_back()
  for device in 0..3 {
    replica = simulation.replica(device)
    expect made.all(change => replica.journal.count(each => each == change) == 1)
    expect replica.board == simulation.replica(0).board
    expect lost_moves(replica.journal) == lost_moves(simulation.replica(0).journal)
  }
}

fn listed_on(replica: Replica) -> Set<MoveId> { Set.of(lost_move_ids(replica.journal)) }

test "whatever is lost, delayed or crashes, what a device has cleared never comes back to it" (
  seed: Int,
) {
  var simulation = three_devices(settings(seed, max_key_size: 3))
  var cleared_by = List.filled(3, Set<MoveId>())
  mix = Mix { card_names: 3, clearings: 1.0 / 6.0 }
  run_at_random(edit simulation, seed, steps: 200, mix, (current, taken) => {
    if taken is some(Taken { action: :clear_lost_moves, before }) {
      cleared_by[before.device].add_all(listed_on(before))
    }

    for device, cleared in cleared_by {
      node = current.devices[device].node() else continue
      expect not listed_on(node.replica).has_any(cleared)
    }
  })

  simulation.bring_all_back()
  for device in 0..3 {
    expect not cleared_by.any(cleared => listed_on(simulation.replica(device)).has_any(cleared))
  }
}
