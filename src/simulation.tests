import ./boards { Board, MoveId }
import ./conflicts { lost_move_ids, lost_moves }
import ./helpers { add, any_action, any_drag, move, outline, settings, three_devices }
import ./journals { Change }
import ./replicas { Replica }

fn Simulation.replica(self, device: Size) -> read Replica {
  node = @devices[device].node() else panic("the device is running")
  node.replica
}

test "an offline device is cut off until it's back" (seed: Int) {
  var simulation = three_devices(settings(seed))
  simulation.trigger(1, :offline)
  simulation.act(1, add("a", "unsorted"))
  simulation.act(2, :add_column("todo"))
  simulation.sync()
  expect outline(simulation.replica(0).board) == "todo[] unsorted[]"
  expect outline(simulation.replica(1).board) == "unsorted[a]"

  simulation.trigger(1, :online)
  simulation.sync()
  expect outline(simulation.replica(each(0..3)).board) == "todo[] unsorted[a]"
}

test "moves spread while the designated node is down, and it shortens keys once it's back" (
  seed: Int,
) {
  var simulation = three_devices(settings(seed, max_key_size: 3))
  simulation.trigger(0, :crash)
  expect simulation.act(0, :shorten) fails IsDown {}
  simulation.act(1, add("a", "unsorted"))
  simulation.act(1, add("b", "unsorted"))
  for _ in 0..20 {
    for card in ["a", "b"] { simulation.act(1, move(card, "unsorted", :top)) }
  }

  simulation.sync()
  expect outline(simulation.replica(2).board) == "unsorted[b a]"
  expect simulation.replica(2).board.cards["b"].key.size > 3

  simulation.trigger(0, :restart)
  simulation.sync()
  expect outline(simulation.replica(2).board) == "unsorted[b a]"
  expect simulation.replica(2).board.cards.all((_, card) => card.key.size <= 3)
}

// Each of the change's cards has got its move, a later one or a deletion, or else none has its
// move.
fn has_all_or_none(board: Board, change: Change) -> Bool {
  :place_cards(moves) = change.effect else return true
  stamps = moves
    .filter(move => not board.deleted_cards.has(move.card))
    .map(move => board.cards.get(move.card)?.stamp)
  stamps.all(stamp => stamp is some(shown) and shown >= change.stamp)
    or not stamps.has(change.stamp)
}

test "whatever is lost, delayed or crashes, every action reaches every device once, and whole" (
  seed: Int,
) {
  drag_chance = each(0.0, 0.4)
  var simulation = three_devices(settings(seed, max_key_size: 3)), rng = random.new(seed)
  var made = List<Frozen<Change>>()
  for _ in 0..150 {
    device = rng.below(3)
    match rng.below(10) {
      0..=1 => simulation.trigger(device, Event.all[rng.below(Event.all.size)])
      2..=3 => simulation.wait(rng.below(2000) * 1ms)
      else => if simulation.devices[device].state is :running(_) {
        at = simulation.replica(device).journal.size
        action = if rng.chance(drag_chance) {
          any_drag(edit rng, simulation.replica(device))
        } else {
          any_action(edit rng, simulation.replica(device))
        }

        simulation.act(device, action) catch _ { continue }
        made.push(simulation.replica(device).journal[at])
      }
    }

    for each_device in simulation.devices {
      node = each_device.node() else continue
      cards = node.replica.board.cards
      expect Set.of(cards.map((_, card) => card.key)).size == cards.size
      expect made.all(change => has_all_or_none(node.replica.board, change))
    }
  }

  for device in 0..3 {
    simulation.trigger(device, :restart)
    simulation.trigger(device, :online)
  }

  simulation.sync()
  for device in 0..3 {
    replica = simulation.replica(device)
    expect made.all(change => replica.journal.count(each => each == change) == 1)
    expect replica.board == simulation.replica(0).board
    expect lost_moves(replica.journal) == lost_moves(simulation.replica(0).journal)
  }
}

fn Simulation.listed(self, device: Size) -> Set<MoveId> {
  Set.of(lost_move_ids(@replica(device).journal))
}

test "whatever is lost, delayed or crashes, what a device has cleared never comes back to it" (
  seed: Int,
) {
  var simulation = three_devices(settings(seed, max_key_size: 3)), rng = random.new(seed)
  var cleared_by = List.filled(3, Set<MoveId>())
  for _ in 0..200 {
    device = rng.below(3)
    is_running = simulation.devices[device].state is :running(_)
    match rng.below(10) {
      0..=1 => simulation.trigger(device, Event.all[rng.below(Event.all.size)])
      2 if is_running => {
        cleared_by[device].add_all(simulation.listed(device))
        simulation.act(device, :clear_lost_moves)
      }
      3..=7 if is_running => {
        action = any_action(edit rng, simulation.replica(device), card_names: 3)
        simulation.act(device, action) catch _ { continue }
      }
      else => simulation.wait(rng.below(2000) * 1ms)
    }

    for clearer, cleared in cleared_by {
      if simulation.devices[clearer].state is :running(_) {
        expect not simulation.listed(clearer).has_any(cleared)
      }
    }
  }

  for device in 0..3 {
    simulation.trigger(device, :restart)
    simulation.trigger(device, :online)
  }

  simulation.sync()
  for device in 0..3 {
    expect not cleared_by.any(cleared => simulation.listed(device).has_any(cleared))
  }
}
