// The terms in which `Replica.act` says what each action has to do. It's all for proofs, and none
// of it runs.
part of replicas

import ./actions { designated }
import ./boards { fallback }
import ./conflicts { are_open_losses }
import ./drops { Spot, have_label }
import ./journals { is_one_run }
import ./selections { is_allowed, is_list_of, takes }

// Whether a device that shows this board may take the action.
spec fn can_take(action: Action, board: Board, device: Size) -> Bool {
  match action {
    :add_column(name) => is_new_column(board, name)
    :delete_column(name) => board.columns.has(name)
    :add_card(drop) => is_new_card(board, drop.card) and is_on_screen(board, drop.column, drop.spot)
    :move_card(drop) => board.cards.has(drop.card) and is_on_screen(board, drop.column, drop.spot)
    :drag(drag) => can_drag(board, drag)
    :delete_card(name) => board.cards.has(name)
    :shorten => device == designated
    :clear_lost_moves => true
  }
}

spec fn is_new_card(board: Board, card: Text) -> Bool {
  not board.cards.has(card) and not board.deleted_cards.has(card)
}

spec fn is_new_column(board: Board, column: Text) -> Bool {
  column != fallback and not board.columns.has(column) and not board.deleted_columns.has(column)
}

spec fn is_on_screen(board: Board, column: Text, spot: Spot) -> Bool {
  (column == fallback or board.columns.has(column))
    and if spot is :after(name) {
      board.cards.get(name) is some(above) and board.shown_in(above) == column
    }
}

// Any cards that make a selection can be dragged to any spot, except after one of them.
spec fn can_drag(board: Board, drag: Drag) -> Bool {
  is_allowed(drag.selection, board)
    and is_on_screen(board, drag.column, drag.spot)
    and if drag.spot is :after(name) { not takes(drag.selection, board, name) }
}

// The journal has gained this device's next change, which beats the moves that it replaces.
spec fn has_made(before: Replica, after: Replica, effect: Effect, now: Duration) -> Bool {
  after.journal.last() is some(change)
    and after.journal == before.journal + [change]
    and change.effect == effect
    and change.seen == before.version
    and change.stamp.device == before.device
    and change.stamp.number == before.version.get(before.device)
    and is_latest_of(change.stamp.time, now, change.replaces)
    and are_shown_moves(change.replaces, effect, before.board)
    and every id in change.replaces { id.stamp < change.stamp }
}

// These are the moves that the board shows for the effect's cards, and no others.
spec fn are_shown_moves(ids: [MoveId], effect: Effect, board: Board) -> Bool {
  (every id in ids {
    (effect.places(id.card) or effect.deletes(id.card))
      and board.cards.get(id.card)?.stamp == id.stamp
  })
    and every name, card in board.cards {
      if effect.places(name) or effect.deletes(name) {
        ids.has(MoveId { card: name, stamp: card.stamp })
      }
    }
}

// The time is that by the device's clock, unless a move that it replaces is later.
spec fn is_latest_of(time: Duration, now: Duration, replaces: [MoveId]) -> Bool {
  now <= time
    and (every id in replaces { id.stamp.time <= time })
    and (time == now or any id in replaces { id.stamp.time == time })
}

// The change says what was done. A clearing takes just the lost moves on its own screen.
spec fn records(change: Change, action: Action, before: Replica, after: Board) -> Bool {
  match action {
    :add_card(drop) | :move_card(drop) => after.cards.get(drop.card) is some(card)
      and card.move.card == drop.card
      and card.move.column == drop.column
      and change.effect == :place_cards([card.move])
      and change.stamp == card.stamp
    :drag(_) => change.effect is :place_cards(_)
    :delete_card(name) => change.effect == :delete_card(name)
    :add_column(name) => change.effect == :add_column(name)
    :delete_column(name) => change.effect == :delete_column(name)
    :shorten => change.effect is :shorten(_)
    :clear_lost_moves => change.effect is :clear(ids) and are_open_losses(ids, before.journal)
  }
}

spec fn has_dropped(drop: Drop, before: Board, after: Board) -> Bool {
  card = after.cards.get(drop.card) else return false

  // The card is at its spot, and its key only has a drag's label if a card on this screen does.
  after.shown_in(card) == drop.column
    and is_at_spot(before, drop.column, drop.spot, card.key)
    and has_shown_labels(before, card.key)
    // Its move carries that key, and names the shortening that the key was made under.
    and card.move.key == card.key
    and card.move.epoch == after.translations.size
    // No other card moves, or has that key.
    and identical(after.columns, before.columns)
    and every other: Text {
      other == drop.card
        or (after.cards.get(other) == before.cards.get(other)
          and after.cards.get(other)?.key != card.key)
    }
}

spec fn has_dragged(drag: Drag, change: Change, before: Board, after: Board) -> Bool {
  change.effect is :place_cards(moves)
    and carry_out(moves, drag, before)
    and are_labeled(moves, before, change.stamp.device, change.stamp.number)
    and have_landed(moves, change.stamp, before, after)
}

// The moves put just the drag's cards at its spot, in its order, with no other card among them.
spec fn carry_out(moves: [Move], drag: Drag, board: Board) -> Bool {
  is_list_of(moves.map(move => move.card), drag.selection, board)
    and is_one_run(moves)
    and (every move in moves {
      move.column == drag.column
        and move.epoch == board.translations.size
        and is_at_spot(board, drag.column, drag.spot, move.key)
    })
    and every _, card in board.cards {
      (every move in moves { card.key < move.key }) or every move in moves { move.key < card.key }
    }
}

// Their keys have a label that names their change, and any other label is from this screen.
spec fn are_labeled(moves: [Move], board: Board, device: Size, number: Size) -> Bool {
  any size: Size {
    have_label(board, moves.map(move => move.key), size, device, number)
  }
}

// The moves are on the board, and no other card has moved.
spec fn have_landed(moves: [Move], stamp: Stamp, before: Board, after: Board) -> Bool {
  identical(after.columns, before.columns)
    and after.translations == before.translations
    and (every move in moves {
      after.cards.get(move.card) is some(card)
        and card.move == move
        and card.stamp == stamp
        and card.key == move.key
    })
    and every other: Text {
      moves.any(move => move.card == other) or after.cards.get(other) == before.cards.get(other)
    }
}

// No card is added or removed, and none changes its column or its order.
spec fn keeps_cards_in_place(before: Board, after: Board) -> Bool {
  identical(after.columns, before.columns)
    and (every name: Text { after.cards.get(name)?.move == before.cards.get(name)?.move })
    and every a, was_a in before.cards {
      every b, was_b in before.cards {
        (after.cards[a].key < after.cards[b].key) == (was_a.key < was_b.key)
      }
    }
}
