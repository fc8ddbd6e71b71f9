// Shared by the tests of several modules.
import random
import ./actions { Action, Drag, Drop }
import ./boards { Board, Column }
import ./drops { Spot }
import ./network { Conditions, Delay, LossPercent }
import ./replicas { Replica }
import ./selections { Selection }
import ./simulation { Settings, Simulation }
import ./sort_keys { SortKey }

pub fn key(text: Str) -> SortKey { copy text.bytes }

// One end of a gap. An empty text stands for no limit.
pub fn limit(text: Str) -> SortKey? {
  if text.is_empty() { none } else { key(text) }
}

pub fn add(card: Str, column: Str, spot: Spot = :bottom) -> Action {
  :add_card(Drop { card, column, spot })
}

pub fn move(card: Str, column: Str, spot: Spot = :bottom) -> Action {
  :move_card(Drop { card, column, spot })
}

pub fn drag(selection: Selection, column: Str, spot: Spot = :bottom) -> Action {
  :drag(Drag { selection, column, spot })
}

pub fn outline(board: Board) -> Text {
  board.view().map(column => "{column.name}[{column.cards.join(" ")}]").join(" ")
}

pub fn catch_up(edit replica: Replica, source: Replica) {
  for change in source.changes_since(replica.version) { replica.receive(change) }
}

// Three devices that all show todo[a b c] done[]. The first is the designated one.
pub fn three_replicas() -> (Replica, Replica, Replica) {
  var office = Replica(0, 3), ann = Replica(1, 3), bob = Replica(2, 3)
  for column in ["todo", "done"] { office.act(:add_column(column), 0s) }
  for card in ["a", "b", "c"] { office.act(add(card, "todo"), 0s) }
  catch_up(edit ann, office)
  catch_up(edit bob, office)
  (office, ann, bob)
}

// The network is a poor one, unless a test says otherwise.
pub fn settings(
  seed: Int,
  max_key_size: Size = 12,
  loss: LossPercent = 40,
  max_delay: Delay = 3s,
) -> Settings {
  Settings { seed, conditions: Conditions { loss, max_delay }, max_key_size }
}

pub fn three_devices(settings: Settings) -> Simulation {
  Simulation(["office", "ann", "bob"], settings)
}

fn any_spot(edit rng: random.Rng, column: Column) -> Spot {
  match rng.choice(column.cards) {
    some(above) if rng.chance(0.5) => :after(above)
    else => if rng.chance(0.5) { :top } else { :bottom }
  }
}

// Like `any_action`, it uses few names, and is often refused.
pub fn any_drag(edit rng: random.Rng, replica: Replica, card_names: Size = 9) -> Action {
  view = replica.board.view()
  names: List<Text> = List.filled_by(rng.below(6), _ => "card{rng.below(card_names)}")
  source = view[rng.below(view.size)]
  first = rng.choice(source.cards) else "card0"
  last = if rng.chance(0.9) { rng.choice(source.cards) else "card0" } else { "card1" }
  selection: Selection = match rng.below(10) {
    0 => :new_cards(names)
    1..=2 => :new_cards(names.filter(name => not replica.board.cards.has(name)))
    3 => :cards(names)
    4..=5 => :cards(names.filter(name => replica.board.cards.has(name)))
    6..=8 => :range(first, last)
    else => :fallen(rng.choice(replica.board.deleted_columns.keys() + [source.name]) else "")
  }

  column = view[rng.below(view.size)]
  drag(selection, column.name, any_spot(edit rng, column))
}

// Uses few names, so that devices often compete for a card or a gap. Many of these are refused.
pub fn any_action(edit rng: random.Rng, replica: Replica, card_names: Size = 9) -> Action {
  view = replica.board.view()
  column = view[rng.below(view.size)]
  card = "card{rng.below(card_names)}"
  spot = any_spot(edit rng, column)
  match rng.below(40) {
    0 => :delete_card(card)
    1 => :delete_column(column.name)
    2..=5 => :add_column("column{rng.below(5)}")
    6..=14 => :shorten
    else => if replica.board.cards.has(card) {
      move(card, column.name, spot)
    } else {
      add(card, column.name, spot)
    }
  }
}
