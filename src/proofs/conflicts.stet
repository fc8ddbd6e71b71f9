part of conflicts

spec fn has_histories_of(by_card: Map<Text, History>, journal: [Frozen<Change>]) -> Bool {
  (every card, history in by_card { is_history_of(history, card, journal) })
    and every change in journal {
      (every move in change.effect.moves() { by_card.has(move.card) })
        and if change.effect is :delete_card(card) { by_card.has(card) }
    }
}

spec fn is_history_of(history: History, card: Text, journal: [Frozen<Change>]) -> Bool {
  ascends(history.placed_by)
    and ascends(history.deleted_by)
    and (every change in history.placed_by { journal.has(change) and change.effect.places(card) })
    and (every change in history.deleted_by { journal.has(change) and change.effect.deletes(card) })
    and every change in journal {
      (if change.effect.places(card) { history.placed_by.has(change) })
        and if change.effect.deletes(card) { history.deleted_by.has(change) }
    }
}

spec fn ascends(changes: [Frozen<Change>]) -> Bool {
  every j in 0..changes.size {
    every i in 0..j { changes[i].stamp < changes[j].stamp }
  }
}

spec fn history_in(by_card: Map<Text, History>, card: Text) -> History {
  by_card.get(card) else History {}
}

spec fn has_added(
  after: Map<Text, History>,
  before: Map<Text, History>,
  moves: [Move],
  change: Frozen<Change>,
) -> Bool {
  every card: Text {
    history_in(after, card).deleted_by == history_in(before, card).deleted_by
      and if any move in moves { move.card == card } {
        history_in(after, card).placed_by == history_in(before, card).placed_by + [change]
      } else {
        history_in(after, card).placed_by == history_in(before, card).placed_by
      }
  }
}

proof fn filters_give_history(history: History, card: Text, in_order: [Frozen<Change>]) {
  require ascends(in_order)
  require history.placed_by == in_order.filter(each => each.effect.places(card))
  require history.deleted_by == in_order.filter(each => each.effect.deletes(card))
  claim is_history_of(history, card, in_order)
}

// `next` is the history's first move after the stamp, or if there's none, its first deletion.
spec fn is_next_in(history: History, stamp: Stamp, next: Frozen<Change>?) -> Bool {
  if every change in history.placed_by { change.stamp <= stamp } {
    next == history.deleted_by.first()
  } else {
    next is some(first)
      and history.placed_by.has(first)
      and stamp < first.stamp
      and every change in history.placed_by { change.stamp <= stamp or first.stamp <= change.stamp }
  }
}

proof fn stands_without_winner(
  journal: [Frozen<Change>],
  history: History,
  card: Text,
  stamp: Stamp,
) {
  require is_history_of(history, card, journal), is_next_in(history, stamp, none)
  claim not has_lost(journal, card, stamp)
}

proof fn winner_is_true(journal: [Frozen<Change>], history: History, lost: LostMove) {
  require is_history_of(history, lost.move.card, journal)
  require is_next_in(history, lost.stamp, lost.winner)
  require lost.deletion == history.deleted_by.first()
  claim is_first_deletion(journal, lost.move.card, lost.deletion) and is_winner(journal, lost)
}

proof fn sorted_stamps_ascend(journal: [Frozen<Change>], in_order: [Frozen<Change>]) {
  require is_in_sequence(journal), is_permutation(in_order, journal)
  require every j in 0..in_order.size {
    every i in 0..j { in_order[i].stamp <= in_order[j].stamp }
  }

  claim ascends(in_order)
  claim has_heard_all(journal, in_order) and has_heard_all(in_order, journal)
}

pub proof fn lists_all_of(a: [Frozen<Change>], b: [Frozen<Change>]) {
  require is_in_sequence(a), is_in_sequence(b), has_heard_all(a, b), has_heard_all(b, a)
  claim every lost in lost_moves(b) { lost_moves(a).has(lost) }

  prove every lost in lost_moves(b) { is_true_report(a, lost) }
  prove every lost in lost_moves(b) { lists(lost_moves(a), lost.move.card, lost.stamp) }
}
