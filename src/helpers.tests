// Shared by the tests of several modules.
import random
import ./actions { Action, Drag, Drop }
import ./drops { Spot }
import ./replicas { Replica }
import ./selections { Selection }

pub fn add(card: Str, column: Str, spot: Spot = :bottom) -> Action {
  :add_card(Drop { card, column, spot })
}

pub fn move(card: Str, column: Str, spot: Spot = :bottom) -> Action {
  :move_card(Drop { card, column, spot })
}

pub fn drag(selection: Selection, column: Str, spot: Spot = :bottom) -> Action {
  :drag(Drag { selection, column, spot })
}

pub fn outline(replica: Replica) -> Text {
  replica.board.view().map(column => "{column.name}[{column.cards.join(" ")}]").join(" ")
}

pub fn catch_up(edit replica: Replica, source: Replica) {
  for change in source.changes_since(replica.version) { replica.receive(change) }
}

// Three devices that all show todo[a b c] done[]. The first is the designated one.
pub fn three_replicas() -> (Replica, Replica, Replica) {
  var office = Replica(0, 3), ann = Replica(1, 3), bob = Replica(2, 3)
  for column in ["todo", "done"] { office.act(:add_column(column), 0s) }
  for card in ["a", "b", "c"] { office.act(add(card, "todo"), 0s) }
  catch_up(edit ann, office)
  catch_up(edit bob, office)
  (office, ann, bob)
}

// Uses few names, so that devices often compete for a card or a gap. Many of these are refused.
pub fn any_action(edit rng: random.Rng, replica: Replica, card_names: Size = 9) -> Action {
  view = replica.board.view()
  column = view[rng.below(view.size)]
  card = "card{rng.below(card_names)}"
  spot: Spot = match rng.choice(column.cards) {
    some(above) if rng.chance(0.5) => :after(above)
    else => if rng.chance(0.5) { :top } else { :bottom }
  }

  match rng.below(40) {
    0 => :delete_card(card)
    1 => :delete_column(column.name)
    2..=5 => :add_column("column{rng.below(5)}")
    6..=14 => :shorten
    else => if replica.board.cards.has(card) {
      move(card, column.name, spot)
    } else {
      add(card, column.name, spot)
    }
  }
}
