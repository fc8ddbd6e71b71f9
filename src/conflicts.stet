// Finds the moves that lost to competing ones. The answer depends only on which changes a journal
// has, and not on their order, so devices agree on it.
import ./boards { Move, Stamp }
import ./replicas { Change }

// The winner is a move or a deletion of the same card, which was made without seeing this move.
pub data LostMove { move: Move, stamp: Stamp, winner: Frozen<Change> }

// What has been done to one card.
type History { moves: List<Frozen<Change>> = [], deletions: List<Frozen<Change>> = [] }

// Returns the moves that no longer stand, though nobody who saw one there moved or deleted its
// card. They're in the order of their stamps.
pub fn lost_moves(journal: [Frozen<Change>]) -> List<LostMove> {
  replaced = Set.of(journal.filter_map(change => change.replaces))
  var lost = List<LostMove>()
  for _, history in histories(journal) {
    for at, change in history.moves {
      :move(move) = change.effect else panic("a history's moves are all moves")
      if replaced.has(change.stamp) { continue }

      // Had the next move's device seen this one, it would have shown it, and so replaced it.
      winner = history.moves.get(at + 1) else history.deletions.first() else continue
      lost.push(LostMove { move, stamp: change.stamp, winner })
    }
  }

  lost.sort_by(each => each.stamp)
  lost
}

// Groups changes by their card, in the order of their stamps.
fn histories(journal: [Frozen<Change>]) -> Map<Text, History> {
  var by_card = Map<Text, History>()
  for change in journal.sorted_by(change => change.stamp) {
    match change.effect {
      :move(move) => by_card.get_or_insert(move.card, History {}).moves.push(change)
      :delete_card(card) => by_card.get_or_insert(card, History {}).deletions.push(change)
      :add_column(_) | :delete_column(_) | :shorten(_) => {}
    }
  }

  by_card
}
