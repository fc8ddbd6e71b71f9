// Finds the moves that lost to competing ones. The answer depends only on which changes a journal
// has, and not on their order, so devices agree on it.
import ./boards { Move, MoveId, Stamp }
import ./replicas { Change, Replica, has_heard_all, has_move, is_in_sequence, stamps_differ }

part proofs/conflicts

// The winner is a move or a deletion of the same card, which was made without seeing this move.
pub data LostMove { move: Move, stamp: Stamp, winner: Frozen<Change> }

// What has been done to one card.
type History { moves: List<Frozen<Change>> = [], deletions: List<Frozen<Change>> = [] }

// Returns the moves that no longer stand, though nobody who saw one there moved or deleted its
// card. They're in the order of their stamps, and those of one drag are in the drag's order.
pub fn lost_moves(journal: [Frozen<Change>]) -> List<LostMove> {
  proved require is_in_sequence(journal)

  // Every move that lost is listed.
  claim every change in journal {
    every move in moves_of(change) {
      if has_lost(journal, move.card, change.stamp) { lists(result, move.card, change.stamp) }
    }
  }

  // No other is, and each is listed against what it lost to.
  claim every lost in result { is_true_report(journal, lost) }

  claim every j in 0..result.size {
    every i in 0..j { is_listed_before(result[i], result[j]) }
  }

  replaced = Set.of(journal.flat_map(change => change.replaces))
  in_order = journal.sorted_by(change => change.stamp)
  proof sorted_stamps_ascend(journal, in_order)
  by_card = histories(in_order)
  var lost = List<LostMove>()
  for change in in_order {
    :moves(dropped) = change.effect else continue
    for move in dropped {
      if replaced.has(MoveId { card: move.card, stamp: change.stamp }) { continue }
      winner = by_card[move.card].winner_over(change.stamp) else continue
      lost.push(LostMove { move, stamp: change.stamp, winner })
    }
  }

  lost
}

// Had the next move's device seen the move with this stamp, it would have shown it, and so replaced
// it.
fn History.winner_over(self, stamp: Stamp) -> Frozen<Change>? {
  next = @moves.partition_point(change => change.stamp <= stamp)
  @moves.get(next) else @deletions.first()
}

// Groups changes by their cards, and keeps their order.
fn histories(in_order: [Frozen<Change>]) -> Map<Text, History> {
  proved require ascends(in_order)
  claim has_histories_of(result, in_order)

  var by_card = Map<Text, History>()
  for at, change in in_order {
    invariant has_histories_of(by_card, in_order[..at])

    match change.effect {
      :moves(dropped) => for move in dropped {
        by_card.get_or_insert(move.card, History {}).moves.push(change)
      }
      :delete_card(card) => by_card.get_or_insert(card, History {}).deletions.push(change)
      :add_column(_) | :delete_column(_) | :shorten(_) => {}
    }
  }

  by_card
}

// A move never just vanishes. It's on the board, someone who saw it there replaced it, or it's
// listed as lost. A move that's listed is neither of the others.
pub proof fn no_move_vanishes(replica: Replica, change: Frozen<Change>, move: Move) {
  require replica.journal.has(change), has_move(change, move)

  spec stands = replica.board.cards.get(move.card) is some(card)
    and card.stamp == change.stamp
    and card.move == move
  spec was_replaced = is_replaced(replica.journal, move.card, change.stamp)
  claim lists(lost_moves(replica.journal), move.card, change.stamp)
    == (not stands and not was_replaced)

  stamps_differ(replica.journal)
}

// Devices that have heard of the same changes list the same lost moves, in whatever order they
// heard.
pub proof fn same_changes_give_same_lost_moves(a: Replica, b: Replica) {
  require has_heard_all(a.journal, b.journal), has_heard_all(b.journal, a.journal)
  claim lost_moves(a.journal) == lost_moves(b.journal)

  lists_all_of(a.journal, b.journal)
  lists_all_of(b.journal, a.journal)
  same_members_sorted(
    lost_moves(a.journal),
    lost_moves(b.journal),
    (x, y) => is_listed_before(x, y),
  )
}

pub spec fn lists(report: [LostMove], card: Text, stamp: Stamp) -> Bool {
  any lost in report { lost.move.card == card and lost.stamp == stamp }
}

// A drag's keys ascend in the order of its cards.
pub spec fn is_listed_before(a: LostMove, b: LostMove) -> Bool {
  a.stamp < b.stamp or (a.stamp == b.stamp and a.move.key < b.move.key)
}

pub spec fn has_lost(journal: [Frozen<Change>], card: Text, stamp: Stamp) -> Bool {
  not is_replaced(journal, card, stamp) and any other in journal {
    deletes(other, card) or (moves(other, card) and stamp < other.stamp)
  }
}

pub spec fn is_replaced(journal: [Frozen<Change>], card: Text, stamp: Stamp) -> Bool {
  any change in journal { change.replaces.has(MoveId { card, stamp }) }
}

pub spec fn is_true_report(journal: [Frozen<Change>], lost: LostMove) -> Bool {
  (any change in journal { change.stamp == lost.stamp and has_move(change, lost.move) })
    and not is_replaced(journal, lost.move.card, lost.stamp)
    and journal.has(lost.winner)
    and is_winner(journal, lost)
}

// The winner is the card's next move, or if there's none, its first deletion.
spec fn is_winner(journal: [Frozen<Change>], lost: LostMove) -> Bool {
  (card, winner) = (lost.move.card, lost.winner)
  if moves(winner, card) {
    lost.stamp < winner.stamp and every other in journal {
      if moves(other, card) and lost.stamp < other.stamp { winner.stamp <= other.stamp }
    }
  } else {
    deletes(winner, card) and every other in journal {
      (if moves(other, card) { other.stamp <= lost.stamp })
        and if deletes(other, card) { winner.stamp <= other.stamp }
    }
  }
}

spec fn moves(change: Change, card: Text) -> Bool {
  any move in moves_of(change) { move.card == card }
}

spec fn moves_of(change: Change) -> [Move] {
  if change.effect is :moves(all) { all } else { [] }
}

spec fn deletes(change: Change, card: Text) -> Bool {
  change.effect is :delete_card(name) and name == card
}
