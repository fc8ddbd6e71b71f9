// What a journal says that its board has to be, and why replicas therefore agree. It's all for
// proofs, and none of it runs.
part of replicas

import ./boards { equal_boards_look_alike, is_above, late_moves_keep_their_place }
import ./journals { has_heard_all, same_shortenings, shortenings_form_one_chain, stamps_differ }

// Devices that have heard of the same changes show the same board, in whatever order they heard.
pub proof fn same_changes_give_same_board(a: Replica, b: Replica) {
  require has_heard_all(a.journal, b.journal), has_heard_all(b.journal, a.journal)
  claim a.board == b.board and a.board.view() == b.board.view()

  stamps_differ(a.journal)
  same_shortenings(a.journal, b.journal)
  prove every name: Text {
    a.board.deleted_cards.has(name) == b.board.deleted_cards.has(name)
  }

  prove every name: Text {
    a.board.deleted_columns.has(name) == b.board.deleted_columns.has(name)
  }

  prove every name: Text { a.board.columns.get(name) == b.board.columns.get(name) }
  prove every name: Text { a.board.cards.get(name) == b.board.cards.get(name) }

  equal_boards_look_alike(a.board, b.board)
}

// A move lands where it was dropped. Take any screen, such as an offline device's just after a
// drop. A device that has heard all of its changes shows any two of its cards in the same order,
// however many shortenings came meanwhile, unless one of the two has been moved again or deleted.
pub proof fn order_is_kept_elsewhere(mine: Replica, theirs: Replica, a: Text, b: Text) {
  require has_heard_all(theirs.journal, mine.journal)
  require stands_on_both(mine.board, theirs.board, a), stands_on_both(mine.board, theirs.board, b)
  claim is_above(theirs.board.cards, a, b) == is_above(mine.board.cards, a, b)

  stamps_differ(theirs.journal)
  shortenings_form_one_chain(mine.journal, mine.version, theirs.journal, theirs.version)
  epoch = mine.board.translations.size
  late_moves_keep_their_place(theirs.board, a, b, epoch)
  late_moves_keep_their_place(theirs.board, b, a, epoch)
}

// Two cards that different devices dropped never have one key, so another fits between them.
pub proof fn devices_never_share_a_key(replica: Replica, a: Text, b: Text) {
  require replica.board.cards.has(a), replica.board.cards.has(b)
  require replica.board.cards[a].stamp.device != replica.board.cards[b].stamp.device
  claim replica.board.cards[a].key != replica.board.cards[b].key

  boards.makers_keep_keys_apart(replica.board, a, b)
}

// A device that shows one card where a drag put it has had the whole drag. Each of the other cards
// is where the drag put it, unless it has a later move or has been deleted.
pub proof fn a_drag_is_whole(replica: Replica, name: Text) {
  require replica.board.cards.has(name)

  spec shown = replica.board.cards[name]
  claim any change in replica.journal {
    change.stamp == shown.stamp
      and change.effect is :place_cards(moves)
      and moves.has(shown.move)
      and every move in moves { has_had(replica.board, move, change.stamp) }
  }
}

spec fn has_had(board: Board, move: Move, stamp: Stamp) -> Bool {
  card = board.cards.get(move.card) else return board.deleted_cards.has(move.card)
  stamp < card.stamp or (card.stamp == stamp and card.move == move)
}

spec fn stands_on_both(mine: Board, theirs: Board, name: Text) -> Bool {
  mine.cards.get(name) is some(card) and theirs.cards.get(name)?.stamp == card.stamp
}

spec fn has_deletions_of(board: Board, journal: [Frozen<Change>]) -> Bool {
  every name: Text {
    board.deleted_cards.has(name) == (any change in journal { change.effect == :delete_card(name) })
      and board.deleted_columns.has(name)
        == (any change in journal { change.effect == :delete_column(name) })
  }
}

// Each card that has been moved and not deleted is where its move with the greatest stamp put it.
spec fn has_latest_moves_of(board: Board, journal: [Frozen<Change>]) -> Bool {
  (every name, card in board.cards {
    card.move.card == name and any change in journal {
      change.stamp == card.stamp and change.effect.moves().has(card.move)
    }
  })
    and every change in journal {
      every move in change.effect.moves() { is_settled_by(board, move.card, change.stamp) }
    }
}

// The card has been deleted, or is where a move with this stamp or a greater one put it.
spec fn is_settled_by(board: Board, name: Text, stamp: Stamp) -> Bool {
  board.deleted_cards.has(name) or (board.cards.get(name) is some(card) and stamp <= card.stamp)
}

// Each column that has been added and not deleted has the least stamp that it was added with.
spec fn has_earliest_columns_of(board: Board, journal: [Frozen<Change>]) -> Bool {
  (every name, stamp in board.columns {
    any change in journal { change.stamp == stamp and change.effect == :add_column(name) }
  })
    and every change in journal {
      if change.effect is :add_column(name)
          and name != fallback
          and not board.deleted_columns.has(name) {
        board.columns.get(name) is some(stamp) and stamp <= change.stamp
      }
    }
}
