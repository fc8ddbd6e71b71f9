// Finds the moves that lost to competing ones. The answer depends only on which changes a journal
// has, and not on their order, so devices agree on it.
import ./boards { Move, MoveId, Stamp, has_each_card_once }
import ./journals { Change, has_heard_all, is_in_sequence }

part proofs/conflicts

// The winner is a move or a deletion of the same card, which was made without seeing this move.
pub data LostMove {
  move: Move,
  stamp: Stamp,
  winner: Frozen<Change>,
  deletion: Frozen<Change>?,  // the card's first, whatever the move lost to
}

// The changes that have moved or deleted one card, each in the order of their stamps.
type History { placed_by: List<Frozen<Change>> = [], deleted_by: List<Frozen<Change>> = [] }

// Returns the moves that no longer stand, though nobody who saw one there moved or deleted its
// card, apart from those that have been cleared. They're in the order of their stamps, and those of
// one drag are in the drag's order.
pub fn lost_moves(journal: [Frozen<Change>]) -> List<LostMove> {
  proved require is_in_sequence(journal)

  // Every move that lost is listed, unless it has been cleared.
  claim every change in journal { lists_losses_of(result, change, journal) }

  // No other is, and each is listed with what it lost to and its card's first deletion.
  claim every lost in result { is_true_report(journal, lost) }

  claim is_in_report_order(result)

  replaced = replaced_moves(journal)
  cleared = cleared_moves(journal)
  in_order = journal.sorted_by(change => change.stamp)
  proof sorted_stamps_ascend(journal, in_order)
  by_card = histories(in_order)
  var lost = List<LostMove>()
  for at, change in in_order {
    invariant every each in lost { is_true_report(journal, each) }
    invariant is_in_report_order(lost)
    invariant every each in lost {
      every later in at..in_order.size { each.stamp < in_order[later].stamp }
    }

    invariant every done in 0..at { lists_losses_of(lost, in_order[done], journal) }

    :place_cards(moves) = change.effect else continue
    spec earlier = lost
    for position, move in moves {
      invariant earlier.is_prefix_of(lost) and is_in_report_order(lost)
      invariant every each in lost { is_true_report(journal, each) }
      invariant every i in earlier.size..lost.size {
        lost[i].stamp == change.stamp
          and every later in position..moves.size { lost[i].move.key < moves[later].key }
      }

      invariant every done in 0..position {
        if is_open_loss(journal, moves[done].card, change.stamp) {
          lists(lost, moves[done].card, change.stamp)
        }
      }

      id = MoveId { card: move.card, stamp: change.stamp }
      if replaced.has(id) or cleared.has(id) { continue }
      history = by_card[move.card]
      winner = history.winner_over(change.stamp) else {
        proof stands_without_winner(journal, history, move.card, change.stamp)
        continue
      }

      loss = LostMove { move, stamp: change.stamp, winner, deletion: history.deleted_by.first() }
      proof winner_is_true(journal, history, loss)
      lost.push(loss)
    }
  }

  lost
}

pub fn lost_move_ids(journal: [Frozen<Change>]) -> List<MoveId> {
  proved require is_in_sequence(journal)
  claim are_open_losses(result, journal)

  lost_moves(journal).map(lost => MoveId { card: lost.move.card, stamp: lost.stamp })
}

fn replaced_moves(journal: [Frozen<Change>]) -> Set<MoveId> {
  claim every id: MoveId { result.has(id) == is_replaced(journal, id.card, id.stamp) }

  Set.of(journal.flat_map(change => change.replaces))
}

fn cleared_moves(journal: [Frozen<Change>]) -> Set<MoveId> {
  claim every id: MoveId { result.has(id) == is_cleared(journal, id.card, id.stamp) }

  var cleared = Set<MoveId>()
  for change in journal {
    if change.effect is :clear(ids) { cleared.extend(ids) }
  }

  cleared
}

// Had the next move's device seen the move with this stamp, it would have shown it, and so replaced
// it.
fn History.winner_over(self, stamp: Stamp) -> Frozen<Change>? {
  proved require ascends(@placed_by)
  claim is_next_in(self, stamp, result)

  next = @placed_by.partition_point(change => change.stamp <= stamp)
  @placed_by.get(next) else @deleted_by.first()
}

// Groups changes by their cards, and keeps their order.
fn histories(in_order: [Frozen<Change>]) -> Map<Text, History> {
  proved require ascends(in_order)
  claim has_histories_of(result, in_order)

  var by_card = Map<Text, History>()
  for at, change in in_order {
    invariant every card: Text {
      history_in(by_card, card).placed_by == in_order[..at].filter(each => each.effect.places(card))
    }

    invariant every card: Text {
      history_in(by_card, card).deleted_by
        == in_order[..at].filter(each => each.effect.deletes(card))
    }

    match change.effect {
      :place_cards(moves) => add_moves(edit by_card, moves, change)
      :delete_card(card) => by_card.get_or_insert(card, History {}).deleted_by.push(change)
      :add_column(_) | :delete_column(_) | :shorten(_) | :clear(_) => {}
    }
  }

  prove every card, history in by_card { is_history_of(history, card, in_order) } by {
    filters_give_history(history, card, in_order)
  }

  by_card
}

fn add_moves(edit by_card: Map<Text, History>, moves: [Move], change: Frozen<Change>) {
  proved require has_each_card_once(moves)
  claim has_added(by_card, old by_card, moves, change)

  for at, move in moves {
    invariant has_added(by_card, old by_card, moves[..at], change)

    by_card.get_or_insert(move.card, History {}).placed_by.push(change)
  }
}

pub spec fn lists(report: [LostMove], card: Text, stamp: Stamp) -> Bool {
  any lost in report { lost.move.card == card and lost.stamp == stamp }
}

pub spec fn lists_losses_of(report: [LostMove], change: Change, journal: [Frozen<Change>]) -> Bool {
  every move in change.effect.moves() {
    if is_open_loss(journal, move.card, change.stamp) { lists(report, move.card, change.stamp) }
  }
}

pub spec fn is_in_report_order(report: [LostMove]) -> Bool {
  every j in 0..report.size {
    every i in 0..j { is_listed_before(report[i], report[j]) }
  }
}

// A drag's keys ascend in the order of its cards.
pub spec fn is_listed_before(a: LostMove, b: LostMove) -> Bool {
  a.stamp < b.stamp or (a.stamp == b.stamp and a.move.key < b.move.key)
}

// These are the moves that have lost and haven't been cleared, and no others.
pub spec fn are_open_losses(ids: [MoveId], journal: [Frozen<Change>]) -> Bool {
  (every id in ids {
    is_open_loss(journal, id.card, id.stamp)
      and any change in journal { change.stamp == id.stamp and change.effect.places(id.card) }
  })
    and every change in journal {
      every move in change.effect.moves() {
        if is_open_loss(journal, move.card, change.stamp) {
          ids.has(MoveId { card: move.card, stamp: change.stamp })
        }
      }
    }
}

pub spec fn is_open_loss(journal: [Frozen<Change>], card: Text, stamp: Stamp) -> Bool {
  has_lost(journal, card, stamp) and not is_cleared(journal, card, stamp)
}

pub spec fn has_lost(journal: [Frozen<Change>], card: Text, stamp: Stamp) -> Bool {
  not is_replaced(journal, card, stamp) and any other in journal {
    other.effect.deletes(card) or places_later(other, card, stamp)
  }
}

pub spec fn is_replaced(journal: [Frozen<Change>], card: Text, stamp: Stamp) -> Bool {
  any change in journal { change.replaces.has(MoveId { card, stamp }) }
}

pub spec fn is_cleared(journal: [Frozen<Change>], card: Text, stamp: Stamp) -> Bool {
  any change in journal {
    change.effect is :clear(ids) and ids.has(MoveId { card, stamp })
  }
}

pub spec fn is_true_report(journal: [Frozen<Change>], lost: LostMove) -> Bool {
  (any change in journal {
    change.stamp == lost.stamp and change.effect.moves().has(lost.move)
  })
    and not is_replaced(journal, lost.move.card, lost.stamp)
    and not is_cleared(journal, lost.move.card, lost.stamp)
    and is_first_deletion(journal, lost.move.card, lost.deletion)
    and is_winner(journal, lost)
}

// `deletion` is the card's first, or none if nobody has deleted it.
spec fn is_first_deletion(
  journal: [Frozen<Change>],
  card: Text,
  deletion: Frozen<Change>?,
) -> Bool {
  first = deletion else return not any change in journal { change.effect.deletes(card) }
  journal.has(first) and first.effect.deletes(card) and every other in journal {
    if other.effect.deletes(card) { first.stamp <= other.stamp }
  }
}

// The winner is the card's next move, or if there's none, the deletion that the loss comes with.
spec fn is_winner(journal: [Frozen<Change>], lost: LostMove) -> Bool {
  (card, winner) = (lost.move.card, lost.winner)
  if any other in journal { places_later(other, card, lost.stamp) } {
    journal.has(winner) and places_later(winner, card, lost.stamp) and every other in journal {
      if places_later(other, card, lost.stamp) { winner.stamp <= other.stamp }
    }
  } else {
    lost.deletion == winner
  }
}

spec fn places_later(change: Change, card: Text, stamp: Stamp) -> Bool {
  change.effect.places(card) and stamp < change.stamp
}
