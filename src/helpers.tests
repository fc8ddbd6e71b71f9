// Shared by the tests of several modules.
import ./actions { Action, Drop }
import ./drops { Spot }
import ./replicas { Replica }

pub fn add(card: Str, column: Str, spot: Spot = :bottom) -> Action {
  :add_card(Drop { card, column, spot })
}

pub fn move(card: Str, column: Str, spot: Spot = :bottom) -> Action {
  :move_card(Drop { card, column, spot })
}

pub fn outline(replica: Replica) -> Text {
  replica.board.view().map(column => "{column.name}[{column.cards.join(" ")}]").join(" ")
}

pub fn catch_up(edit replica: Replica, source: Replica) {
  for change in source.changes_since(replica.version) { replica.receive(change) }
}

// Three devices that all show todo[a b c] done[]. The first is the designated one.
pub fn three_replicas() -> (Replica, Replica, Replica) {
  var office = Replica(0, 3), ann = Replica(1, 3), bob = Replica(2, 3)
  for column in ["todo", "done"] { office.act(:add_column(column), 0s) }
  for card in ["a", "b", "c"] { office.act(add(card, "todo"), 0s) }
  catch_up(edit ann, office)
  catch_up(edit bob, office)
  (office, ann, bob)
}
