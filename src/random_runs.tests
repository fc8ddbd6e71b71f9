// Random actions, and random runs of a simulation, for the generated tests of several modules.
import random
import ./actions { Action }
import ./boards { Column }
import ./drops { Spot }
import ./helpers { add, drag, move }
import ./replicas { Replica }
import ./selections { Selection }
import ./simulation { Event, Simulation }

// Which actions a run has. Each share is of all its actions, and `any_action` makes the rest.
pub data Mix {
  card_names: Size = 9,  // with fewer, devices compete more often
  drags: F64 = 0.0,
  clearings: F64 = 0.0,
  extra_deletions: F64 = 0.0,
}

pub fn Mix.pick(self, edit rng: random.Rng, replica: Replica) -> Action {
  roll = rng.float()
  if roll < @drags {
    any_drag(edit rng, replica, @card_names)
  } else if roll < @drags + @clearings {
    :clear_lost_moves
  } else if roll < @drags + @clearings + @extra_deletions {
    :delete_card("card{rng.below(@card_names)}")
  } else {
    any_action(edit rng, replica, @card_names)
  }
}

// An action that wasn't refused, and its device's replica just before it.
pub data Taken { action: Action, before: Replica }

// In each step, a device acts, goes offline or online, crashes or restarts, or else time passes.
// After each, `check` gets the simulation and any action that was taken.
pub fn run_at_random<E>(
  edit simulation: Simulation,
  seed: Int,
  steps: Size,
  mix: Mix,
  check: fn(Simulation, Taken?) fails E,
) {
  var rng = random.new(seed)
  for _ in 0..steps {
    device = rng.below(simulation.devices.size)
    var taken: Taken? = none
    match rng.below(10) {
      0..=1 => simulation.trigger(device, Event.all[rng.below(Event.all.size)])
      2..=7 if simulation.devices[device].node() is some(node) => {
        attempt = Taken { action: mix.pick(edit rng, node.replica), before: node.replica }
        simulation.act(device, attempt.action) catch _ { continue }
        taken = attempt
      }
      else => simulation.wait(rng.below(2000) * 1ms)
    }

    check(simulation, taken)
  }
}

fn any_spot(edit rng: random.Rng, column: Column) -> Spot {
  match rng.choice(column.cards) {
    some(above) if rng.chance(0.5) => :after(above)
    else => if rng.chance(0.5) { :top } else { :bottom }
  }
}

// Like `any_action`, it uses few names, and is often refused.
fn any_drag(edit rng: random.Rng, replica: Replica, card_names: Size) -> Action {
  view = replica.board.view()
  names: List<Text> = List.filled_by(rng.below(6), _ => "card{rng.below(card_names)}")
  source = view[rng.below(view.size)]
  first = rng.choice(source.cards) else "card0"
  last = if rng.chance(0.9) { rng.choice(source.cards) else "card0" } else { "card1" }
  selection: Selection = match rng.below(10) {
    0 => :new_cards(names)
    1..=2 => :new_cards(names.filter(name => not replica.board.cards.has(name)))
    3 => :cards(names)
    4..=5 => :cards(names.filter(name => replica.board.cards.has(name)))
    6..=8 => :range(first, last)
    else => :fallen(rng.choice(replica.board.deleted_columns.keys() + [source.name]) else "")
  }

  column = view[rng.below(view.size)]
  drag(selection, column.name, any_spot(edit rng, column))
}

// Uses few names, so that devices often compete for a card or a gap. Many of these are refused.
fn any_action(edit rng: random.Rng, replica: Replica, card_names: Size) -> Action {
  view = replica.board.view()
  column = view[rng.below(view.size)]
  card = "card{rng.below(card_names)}"
  spot = any_spot(edit rng, column)
  match rng.below(40) {
    0 => :delete_card(card)
    1 => :delete_column(column.name)
    2..=5 => :add_column("column{rng.below(5)}")
    6..=14 => :shorten
    else => if replica.board.cards.has(card) {
      move(card, column.name, spot)
    } else {
      add(card, column.name, spot)
    }
  }
}
