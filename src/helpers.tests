// Shared by the tests of several modules.
import ./actions { Action, Drag, Drop }
import ./boards { Board }
import ./drops { Spot }
import ./network { Conditions, Delay, LossPercent }
import ./replicas { Replica }
import ./selections { Selection }
import ./simulation { Settings, Simulation }
import ./sort_keys { SortKey }

pub fn key(text: Str) -> SortKey { copy text.bytes }

// One end of a gap. An empty text stands for no limit.
pub fn limit(text: Str) -> SortKey? {
  if text.is_empty() { none } else { key(text) }
}

pub fn add(card: Str, column: Str, spot: Spot = :bottom) -> Action {
  :add_card(Drop { card, column, spot })
}

pub fn move(card: Str, column: Str, spot: Spot = :bottom) -> Action {
  :move_card(Drop { card, column, spot })
}

pub fn drag(selection: Selection, column: Str, spot: Spot = :bottom) -> Action {
  :drag(Drag { selection, column, spot })
}

pub fn outline(board: Board) -> Text {
  board.view().map(column => "{column.name}[{column.cards.join(" ")}]").join(" ")
}

pub fn catch_up(edit replica: Replica, source: Replica) {
  for change in source.changes_since(replica.version) { replica.receive(change) }
}

// Three devices that all show todo[a b c] done[]. The first is the designated one.
pub fn three_replicas() -> (Replica, Replica, Replica) {
  var office = Replica(0, 3), ann = Replica(1, 3), bob = Replica(2, 3)
  for column in ["todo", "done"] { office.act(:add_column(column), 0s) }
  for card in ["a", "b", "c"] { office.act(add(card, "todo"), 0s) }
  catch_up(edit ann, office)
  catch_up(edit bob, office)
  (office, ann, bob)
}

// The network is a poor one, unless a test says otherwise.
pub fn settings(
  seed: Int,
  max_key_size: Size = 12,
  loss: LossPercent = 40,
  max_delay: Delay = 3s,
) -> Settings {
  Settings { seed, conditions: Conditions { loss, max_delay }, max_key_size }
}

pub fn three_devices(settings: Settings) -> Simulation {
  Simulation(["office", "ann", "bob"], settings)
}
