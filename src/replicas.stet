// A device's board, and the journal of the changes that made it.
//
// A change is only applied after all those that its device had seen. So a move never gets here
// before its column, or before the translations that its key was made under.
import ./actions { Action, Drag, Drop, designated }
import ./boards { Board, Move, MoveId, Stamp, fallback }
import ./conflicts { are_open_losses, lost_move_ids }
import ./drops { Spot, has_shown_labels, have_label, is_at_spot, key_for_drop, keys_for_drag }
import ./journals {
  Change, Effect, Version, can_make, counted_by_device, is_counted_by, is_in_sequence, is_one_run,
  lacks, shortenings,
}
import ./selections { is_allowed, is_list_of, takes }
import ./sort_keys { maker_of }

part agreement, loss_guarantees

pub type Replica {
  pub readonly device: Size,
  pub readonly version: Version,
  pub readonly board: Board = Board(),
  pub readonly journal: List<Frozen<Change>> = [],  // in the order that they were applied
}
  // Each device's changes are applied once, and in the order that it made them.
  claim is_in_sequence(@journal) and is_counted_by(@journal, @version)
  // The board is what these changes make, by rules that don't ask which of them arrived first.
  claim has_deletions_of(@board, @journal)
  claim has_latest_moves_of(@board, @journal)
  claim has_earliest_columns_of(@board, @journal)
  claim @board.translations == shortenings(@journal)
  // No change is ever forgotten.
  claim every method { (old @journal).is_prefix_of(@journal) }

pub fn Replica.new(device: Size, device_count: Size) -> Replica {
  require device < device_count

  Replica { device, version: List.filled(device_count, 0) }
}

// Takes an action on this device's screen, or fails with a Refusal.
pub fn Replica.act(edit self, action: Action, now: Duration) {
  claim if fails { identical(self, old self) }
  claim if action is :shorten { succeeds == (old @device == designated) }

  // Whatever is on this screen can be deleted, except the fallback, and a new column can be added.
  claim if action is :delete_card(name) { succeeds == (old @board.cards).has(name) }
  claim if action is :delete_column(name) { succeeds == (old @board.columns).has(name) }
  claim if action is :add_column(name) { succeeds == is_new_column(old @board, name) }

  // A card on this screen, or one with a new name, can be dropped at any spot on it.
  claim if action is :move_card(drop) {
    succeeds
      == ((old @board.cards).has(drop.card) and is_on_screen(old @board, drop.column, drop.spot))
  }

  claim if action is :add_card(drop) {
    succeeds
      == (is_new_card(old @board, drop.card) and is_on_screen(old @board, drop.column, drop.spot))
  }

  // A drop takes effect on its own screen, however wrong anyone's clock is. The card is at its
  // spot, and its move carries that key and names the shortening that the key was made under.
  claim if succeeds and action is :add_card(drop) | :move_card(drop) {
    @board.cards.get(drop.card) is some(card)
      and @board.shown_in(card) == drop.column
      and is_at_spot(old @board, drop.column, drop.spot, card.key)
      and card.move.key == card.key
      and card.move.epoch == @board.translations.size
  }

  // No other card moves, or has the dropped card's key.
  claim if succeeds and action is :add_card(drop) | :move_card(drop) {
    identical(@board.columns, old @board.columns) and every other: Text {
      other == drop.card
        or (@board.cards.get(other) == (old @board.cards).get(other)
          and @board.cards.get(other)?.key != @board.cards[drop.card].key)
    }
  }

  // Any cards that make a selection can be dragged to any spot, except after one of them.
  claim if action is :drag(drag) { succeeds == can_drag(old @board, drag) }

  // They all land there, side by side and in order, whatever the clocks say. No other card moves.
  claim if succeeds and action is :drag(drag) {
    @journal.last() is some(change)
      and change.effect is :moves(moves)
      and carry_out(moves, drag, old @board)
      and have_landed(moves, change.stamp, old @board, @board)
  }

  // A key only gets another drag's label from a card on this screen. A drag's own names its change.
  claim if succeeds and action is :add_card(drop) | :move_card(drop) {
    @board.cards.get(drop.card) is some(card) and has_shown_labels(old @board, card.key)
  }

  claim if succeeds and action is :drag(_) {
    @journal.last() is some(change)
      and change.effect is :moves(moves)
      and are_labeled(moves, old @board, change.stamp.device, change.stamp.number)
  }

  // Shortening adds or removes no card, and changes no card's column or order.
  claim if succeeds and action is :shorten {
    identical(@board.columns, old @board.columns)
      and (every name: Text {
        @board.cards.get(name)?.move == (old @board.cards).get(name)?.move
      })
      and every a, was_a in old @board.cards {
        every b, was_b in old @board.cards {
          (@board.cards[a].key < @board.cards[b].key) == (was_a.key < was_b.key)
        }
      }
  }

  // Any device can clear the lost moves. That takes just those on its screen, and leaves the board.
  claim if action is :clear_lost_moves {
    succeeds
      and identical(@board, old @board)
      and @journal.last() is some(change)
      and change.effect is :clear(ids)
      and are_open_losses(ids, old @journal)
  }

  // The journal, which is what other devices get, gains one change.
  claim if succeeds {
    @journal.last() is some(change)
      and @journal == old @journal + [change]
      and change.seen == old @version
      and records(change, action, @board)
      and are_shown_moves(change.replaces, change.effect, old @board)
  }

  // It has this device's name, and the time by its clock unless a move that it replaces is later.
  claim if succeeds {
    @journal.last() is some(change)
      and change.stamp.device == old @device
      and is_latest_of(change.stamp.time, now, change.replaces)
  }

  if action.refusal(@board, @device) is some(refusal) { fail refusal }
  match action {
    :add_column(name) => @make(:add_column(name), now)
    :delete_column(name) => @make(:delete_column(name), now)
    :add_card(drop) | :move_card(drop) => @make_moves([@move_for(drop)], now)
    :drag(drag) => @make_moves(@moves_for(drag), now)
    :delete_card(name) => @make(:delete_card(name), now)
    :shorten => @make(:shorten(Frozen.of(@board.fresh_keys())), now)
    :clear_lost_moves => @make(:clear(lost_move_ids(@journal)), now)
  }
}

// The change says what was done.
spec fn records(change: Change, action: Action, after: Board) -> Bool {
  match action {
    :add_card(drop) | :move_card(drop) => after.cards.get(drop.card) is some(card)
      and card.move.card == drop.card
      and card.move.column == drop.column
      and change.effect == :moves([card.move])
      and change.stamp == card.stamp
    :drag(_) => change.effect is :moves(_)
    :delete_card(name) => change.effect == :delete_card(name)
    :add_column(name) => change.effect == :add_column(name)
    :delete_column(name) => change.effect == :delete_column(name)
    :shorten => change.effect is :shorten(_)
    :clear_lost_moves => change.effect is :clear(_)
  }
}

// The moves put just the drag's cards at its spot, in its order, with no other card among them.
spec fn carry_out(moves: [Move], drag: Drag, board: Board) -> Bool {
  is_list_of(moves.map(move => move.card), drag.selection, board)
    and is_one_run(moves)
    and (every move in moves {
      move.column == drag.column
        and move.epoch == board.translations.size
        and is_at_spot(board, drag.column, drag.spot, move.key)
    })
    and every _, card in board.cards {
      (every move in moves { card.key < move.key }) or every move in moves { move.key < card.key }
    }
}

spec fn are_labeled(moves: [Move], board: Board, device: Size, number: Size) -> Bool {
  any size: Size {
    have_label(board, moves.map(move => move.key), size, device, number)
  }
}

spec fn have_landed(moves: [Move], stamp: Stamp, before: Board, after: Board) -> Bool {
  identical(after.columns, before.columns)
    and after.translations == before.translations
    and (every move in moves {
      after.cards.get(move.card) is some(card)
        and card.move == move
        and card.stamp == stamp
        and card.key == move.key
    })
    and every other: Text {
      moves.any(move => move.card == other) or after.cards.get(other) == before.cards.get(other)
    }
}

// These are the moves that the board shows for the effect's cards, and no others.
spec fn are_shown_moves(ids: [MoveId], effect: Effect, board: Board) -> Bool {
  (every id in ids {
    touches(effect, id.card) and board.cards.get(id.card)?.stamp == id.stamp
  })
    and every name, card in board.cards {
      if touches(effect, name) { ids.has(MoveId { card: name, stamp: card.stamp }) }
    }
}

spec fn touches(effect: Effect, card: Text) -> Bool {
  match effect {
    :moves(moves) => moves.any(move => move.card == card)
    :delete_card(name) => name == card
    :add_column(_) | :delete_column(_) | :shorten(_) | :clear(_) => false
  }
}

spec fn is_latest_of(time: Duration, now: Duration, replaces: [MoveId]) -> Bool {
  now <= time
    and (every id in replaces { id.stamp.time <= time })
    and (time == now or any id in replaces { id.stamp.time == time })
}

spec fn is_new_card(board: Board, card: Text) -> Bool {
  not board.cards.has(card) and not board.deleted_cards.has(card)
}

spec fn is_new_column(board: Board, column: Text) -> Bool {
  column != fallback and not board.columns.has(column) and not board.deleted_columns.has(column)
}

spec fn is_on_screen(board: Board, column: Text, spot: Spot) -> Bool {
  (column == fallback or board.columns.has(column))
    and if spot is :after(name) {
      board.cards.get(name) is some(above) and board.shown_in(above) == column
    }
}

spec fn can_drag(board: Board, drag: Drag) -> Bool {
  is_allowed(drag.selection, board)
    and is_on_screen(board, drag.column, drag.spot)
    and if drag.spot is :after(name) { not takes(drag.selection, board, name) }
}

// Makes this device's next change, and applies it.
fn Replica.make(edit self, take effect: Effect, now: Duration) {
  proved require can_make(@device, effect)
  claim has_made(old self, self, old effect, now)

  replaces = @shown_moves(effect)
  stamp = @next_stamp(now, replaces)
  @apply(Frozen.of(Change(stamp, @version, replaces, effect)))
}

fn Replica.make_moves(edit self, take moves: List<Move>, now: Duration) {
  proved require can_make(@device, :moves(moves))
  proved require every move in moves {
    move.epoch == @board.translations.size and not @board.deleted_cards.has(move.card)
  }

  claim has_made(old self, self, :moves(old moves), now)
  claim @journal.last() is some(change) and have_landed(old moves, change.stamp, old @board, @board)

  @make(:moves(moves), now)
}

spec fn has_made(before: Replica, after: Replica, effect: Effect, now: Duration) -> Bool {
  after.journal.last() is some(change)
    and after.journal == before.journal + [change]
    and change.effect == effect
    and change.seen == before.version
    and change.stamp.device == before.device
    and change.stamp.number == before.version.get(before.device)
    and is_latest_of(change.stamp.time, now, change.replaces)
    and are_shown_moves(change.replaces, effect, before.board)
    and every id in change.replaces { id.stamp < change.stamp }
}

fn Replica.shown_moves(self, effect: Effect) -> List<MoveId> {
  claim are_shown_moves(result, effect, @board)

  match effect {
    :moves(moves) => moves.filter_map(move => @shown_move(move.card))
    :delete_card(name) => if @shown_move(name) is some(id) { [id] } else { [] }
    :add_column(_) | :delete_column(_) | :shorten(_) | :clear(_) => []
  }
}

fn Replica.shown_move(self, card: Text) -> MoveId? {
  MoveId { card, stamp: try @board.cards.get(card)?.stamp }
}

fn Replica.next_stamp(self, now: Duration, replaces: [MoveId]) -> Stamp {
  claim every id in replaces { id.stamp < result }
  claim is_latest_of(result.time, now, replaces)

  stamp = Stamp { time: now, device: @device, number: @version[@device] }
  if replaces.max_by(id => id.stamp) is some(latest) and now <= latest.stamp.time {
    return Stamp { ..stamp, time: latest.stamp.time, step: latest.stamp.step + 1 }
  }

  stamp
}

fn Replica.move_for(self, drop: Drop) -> Move {
  claim is_at_spot(@board, drop.column, drop.spot, result.key)
  claim result.epoch == @board.translations.size and has_shown_labels(@board, result.key)

  key = key_for_drop(@board, drop.column, drop.spot, @device)
  Move { card: drop.card, column: drop.column, key, epoch: @board.translations.size }
}

fn Replica.moves_for(self, drag: Drag) -> List<Move> {
  proved require can_drag(@board, drag)
  claim carry_out(result, drag, @board)
  claim are_labeled(result, @board, @device, @version[@device])
  claim every move in result {
    maker_of(move.key) == @device and not @board.deleted_cards.has(move.card)
  }

  names = drag.selection.names(@board)
  keys = keys_for_drag(@board, drag.column, drag.spot, names.size, @device, @version[@device])
  epoch = @board.translations.size
  moves = List.filled_by(names.size, at => {
    Move { card: names[at], column: drag.column, key: keys[at], epoch }
  })

  prove moves.map(move => move.card) == names and moves.map(move => move.key) == keys
  moves
}

// Applies a change that a device of this board made. Returns false if it's a repeat, or has
// overtaken one that it depends on. Nothing is lost by ignoring that, since `changes_since` will
// give it again.
pub fn Replica.receive(edit self, change: Frozen<Change>) -> ignorable Bool {
  claim @journal == if result { old @journal + [change] } else { old @journal }
  claim result
    == ((old @version).get(change.stamp.device) == change.stamp.number
      and every device, count in change.seen {
        (old @version).get(device) is some(applied) and count <= applied
      })

  claim if change.effect is :clear(_) { identical(@board, old @board) }

  is_next = change.stamp.number == @version[change.stamp.device]
  if not is_next or not includes(@version, change.seen) { return false }
  @apply(change)
  true
}

fn Replica.apply(edit self, take change: Frozen<Change>) {
  proved require @version.get(change.stamp.device) == change.stamp.number

  match change.effect {
    :add_column(name) => @board.add_column(name, change.stamp)
    :delete_column(name) => @board.delete_column(name)
    :moves(moves) => @board.place_all(moves, change.stamp)
    :delete_card(name) => @board.delete_card(name)
    :shorten(translation) => @board.shorten(translation)
    :clear(_) => {}
  }

  @version[change.stamp.device] += 1
  @journal.push(change)
}

fn includes(version: Version, other: Version) -> Bool {
  every device, count in other { count <= version[device] }
}

// Returns the changes that a device with this version lacks, in an order that it can apply.
pub fn Replica.changes_since(self, version: Version) -> List<Frozen<Change>> {
  claim result == @journal.filter(change => lacks(version, change))

  var lacking = 0
  for device, count in @version {
    invariant lacking
      == @journal.count(change => change.stamp.device < device and lacks(version, change))

    proof counted_by_device(@journal, version, device)
    lacking += max(count - version[device], 0)
  }

  prove lacking == @journal.count(change => lacks(version, change))

  // They're usually the newest, so search from the end.
  var found = List<Frozen<Change>>()
  for change in reverse @journal {
    if found.size == lacking { break }
    if change.stamp.number >= version[change.stamp.device] { found.push(change) }
  }

  found.reverse()
  found
}
