// Finds the moves that lost to competing ones. The answer depends only on which changes a journal
// has, and not on their order, so devices agree on it.
import ./boards { Move, Stamp }
import ./replicas { Change, Replica, has_heard_all, is_in_sequence, stamps_differ }

part proofs/conflicts

// The winner is a move or a deletion of the same card, which was made without seeing this move.
pub data LostMove { move: Move, stamp: Stamp, winner: Frozen<Change> }

// What has been done to one card.
type History { moves: List<Frozen<Change>> = [], deletions: List<Frozen<Change>> = [] }

// Returns the moves that no longer stand, though nobody who saw one there moved or deleted its
// card. They're in the order of their stamps.
pub fn lost_moves(journal: [Frozen<Change>]) -> List<LostMove> {
  proved require is_in_sequence(journal)

  // Every move that lost is listed.
  claim every change in journal {
    if has_lost(journal, change) { lists(result, change.stamp) }
  }

  // No other is, and each is listed against what it lost to.
  claim every lost in result { is_true_report(journal, lost) }

  claim every j in 0..result.size {
    every i in 0..j { result[i].stamp < result[j].stamp }
  }

  replaced = Set.of(journal.filter_map(change => change.replaces))
  var lost = List<LostMove>()
  by_card = histories(journal)
  for card, history in by_card {
    invariant every each in lost {
      is_true_report(journal, each) and not _rest.has(each.move.card)
    }

    invariant has_no_repeats(lost)
    invariant every change in journal {
      if change.effect is :move(move) and not _rest.has(move.card) and has_lost(journal, change) {
        lists(lost, change.stamp)
      }
    }

    spec earlier = lost
    prove is_history_of(history, card, journal)
    for at, change in history.moves {
      invariant earlier.is_prefix_of(lost) and has_no_repeats(lost)
      invariant every each in lost { is_true_report(journal, each) }
      invariant every i in earlier.size..lost.size {
        lost[i].move.card == card
          and every later in at..history.moves.size { lost[i].stamp < history.moves[later].stamp }
      }

      invariant every done in 0..at {
        if has_lost(journal, history.moves[done]) { lists(lost, history.moves[done].stamp) }
      }

      :move(move) = change.effect else panic("a history's moves are all moves")
      if replaced.has(change.stamp) { continue }

      // Had the next move's device seen this one, it would have shown it, and so replaced it.
      winner = history.moves.get(at + 1) else history.deletions.first() else continue
      lost.push(LostMove { move, stamp: change.stamp, winner })
    }
  }

  lost.sort_by(each => each.stamp)
  lost
}

// Groups changes by their card, in the order of their stamps.
fn histories(journal: [Frozen<Change>]) -> Map<Text, History> {
  proved require is_in_sequence(journal)
  claim has_histories_of(result, journal)

  in_order = journal.sorted_by(change => change.stamp)
  var by_card = Map<Text, History>()
  proof sorted_stamps_ascend(journal, in_order)
  for at, change in in_order {
    invariant has_histories_of(by_card, in_order[..at])

    match change.effect {
      :move(move) => by_card.get_or_insert(move.card, History {}).moves.push(change)
      :delete_card(card) => by_card.get_or_insert(card, History {}).deletions.push(change)
      :add_column(_) | :delete_column(_) | :shorten(_) => {}
    }
  }

  by_card
}

// A move never just vanishes. It's on the board, someone who saw it there replaced it, or it's
// listed as lost. A move that's listed is neither of the others.
pub proof fn no_move_vanishes(replica: Replica, change: Frozen<Change>, move: Move) {
  require replica.journal.has(change), change.effect == :move(move)

  spec stands = replica.board.cards.get(move.card) is some(card)
    and card.stamp == change.stamp
    and card.move == move
  spec was_replaced = is_replaced(replica.journal, change.stamp)
  claim lists(lost_moves(replica.journal), change.stamp) == (not stands and not was_replaced)

  stamps_differ(replica.journal)
}

// Devices that have heard of the same changes list the same lost moves, in whatever order they
// heard.
pub proof fn same_changes_give_same_lost_moves(a: Replica, b: Replica) {
  require has_heard_all(a.journal, b.journal), has_heard_all(b.journal, a.journal)
  claim lost_moves(a.journal) == lost_moves(b.journal)

  lists_all_of(a.journal, b.journal)
  lists_all_of(b.journal, a.journal)
  same_members_sorted(lost_moves(a.journal), lost_moves(b.journal), (x, y) => x.stamp < y.stamp)
}

pub spec fn lists(report: [LostMove], stamp: Stamp) -> Bool {
  any lost in report { lost.stamp == stamp }
}

pub spec fn has_lost(journal: [Frozen<Change>], change: Change) -> Bool {
  change.effect is :move(move) and not is_replaced(journal, change.stamp) and any other in journal {
    deletes(other, move.card) or (moves(other, move.card) and change.stamp < other.stamp)
  }
}

pub spec fn is_replaced(journal: [Frozen<Change>], stamp: Stamp) -> Bool {
  any change in journal { change.replaces == stamp }
}

pub spec fn is_true_report(journal: [Frozen<Change>], lost: LostMove) -> Bool {
  (any change in journal {
    change.stamp == lost.stamp and change.effect == :move(lost.move)
  })
    and not is_replaced(journal, lost.stamp)
    and journal.has(lost.winner)
    and is_winner(journal, lost)
}

// The winner is the card's next move, or if there's none, its first deletion.
spec fn is_winner(journal: [Frozen<Change>], lost: LostMove) -> Bool {
  (card, winner) = (lost.move.card, lost.winner)
  if moves(winner, card) {
    lost.stamp < winner.stamp and every other in journal {
      if moves(other, card) and lost.stamp < other.stamp { winner.stamp <= other.stamp }
    }
  } else {
    deletes(winner, card) and every other in journal {
      (if moves(other, card) { other.stamp <= lost.stamp })
        and if deletes(other, card) { winner.stamp <= other.stamp }
    }
  }
}

spec fn moves(change: Change, card: Text) -> Bool {
  change.effect is :move(move) and move.card == card
}

spec fn deletes(change: Change, card: Text) -> Bool {
  change.effect is :delete_card(name) and name == card
}
