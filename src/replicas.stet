// A device's board, and the journal of the changes that made it.
//
// A change is only applied after all those that its device had seen. So a move never gets here
// before its column, or before the translations that its key was made under.
import ./actions { Action, Drag, Drop }
import ./boards { Board, Move, MoveId, Stamp }
import ./conflicts { lost_move_ids }
import ./drops { has_shown_labels, is_at_spot, key_for_drop, keys_for_drag }
import ./journals {
  Change, Effect, Version, can_make, counted_by_device, is_counted_by, is_in_sequence, lacks,
  shortenings,
}
import ./sort_keys { maker_of }

part outcomes, agreement, loss_guarantees

pub type Replica {
  pub readonly device: Size,
  pub readonly version: Version,
  pub readonly board: Board = Board(),
  pub readonly journal: List<Frozen<Change>> = [],  // in the order that they were applied
}
  // Each device's changes are applied once, and in the order that it made them.
  claim is_in_sequence(@journal) and is_counted_by(@journal, @version)
  // The board is what these changes make, by rules that don't ask which of them arrived first.
  claim has_deletions_of(@board, @journal)
  claim has_latest_moves_of(@board, @journal)
  claim has_earliest_columns_of(@board, @journal)
  claim @board.translations == shortenings(@journal)
  // No change is ever forgotten.
  claim every method { (old @journal).is_prefix_of(@journal) }

pub fn Replica.new(device: Size, device_count: Size) -> Replica {
  require device < device_count

  Replica { device, version: List.filled(device_count, 0) }
}

// Takes an action on this device's screen, or fails with a Refusal. The terms of its claims are in
// outcomes.stet.
pub fn Replica.act(edit self, action: Action, now: Duration) {
  // An action is refused just when this screen doesn't allow it, and then nothing changes.
  claim succeeds == can_take(action, old @board, old @device)
  claim if fails { identical(self, old self) }

  // Otherwise the journal, which is what other devices get, gains one change that records it.
  claim if succeeds {
    @journal.last() is some(change)
      and has_made(old self, self, change.effect, now)
      and records(change, action, old self, @board)
  }

  // It takes effect on its own screen, however wrong anyone's clock is.
  claim if succeeds and action is :add_card(drop) | :move_card(drop) {
    has_dropped(drop, old @board, @board)
  }

  claim if succeeds and action is :drag(drag) {
    @journal.last() is some(change) and has_dragged(drag, change, old @board, @board)
  }

  claim if succeeds and action is :shorten { keeps_cards_in_place(old @board, @board) }
  claim if action is :clear_lost_moves { identical(@board, old @board) }

  if action.refusal(@board, @device) is some(refusal) { fail refusal }
  match action {
    :add_column(name) => @make(:add_column(name), now)
    :delete_column(name) => @make(:delete_column(name), now)
    :add_card(drop) | :move_card(drop) => @make_moves([@move_for(drop)], now)
    :drag(drag) => @make_moves(@moves_for(drag), now)
    :delete_card(name) => @make(:delete_card(name), now)
    :shorten => @make(:shorten(Frozen.of(@board.fresh_keys())), now)
    :clear_lost_moves => @make(:clear(lost_move_ids(@journal)), now)
  }
}

// Makes this device's next change, and applies it.
fn Replica.make(edit self, take effect: Effect, now: Duration) {
  proved require can_make(@device, effect)
  claim has_made(old self, self, old effect, now)

  replaces = @shown_moves(effect)
  stamp = @next_stamp(now, replaces)
  @apply(Frozen.of(Change(stamp, @version, replaces, effect)))
}

fn Replica.make_moves(edit self, take moves: List<Move>, now: Duration) {
  proved require can_make(@device, :place_cards(moves))
  proved require every move in moves {
    move.epoch == @board.translations.size and not @board.deleted_cards.has(move.card)
  }

  claim has_made(old self, self, :place_cards(old moves), now)
  claim @journal.last() is some(change) and have_landed(old moves, change.stamp, old @board, @board)

  @make(:place_cards(moves), now)
}

fn Replica.shown_moves(self, effect: Effect) -> List<MoveId> {
  claim are_shown_moves(result, effect, @board)

  match effect {
    :place_cards(moves) => moves.filter_map(move => @shown_move(move.card))
    :delete_card(name) => if @shown_move(name) is some(id) { [id] } else { [] }
    :add_column(_) | :delete_column(_) | :shorten(_) | :clear(_) => []
  }
}

fn Replica.shown_move(self, card: Text) -> MoveId? {
  MoveId { card, stamp: try @board.cards.get(card)?.stamp }
}

fn Replica.next_stamp(self, now: Duration, replaces: [MoveId]) -> Stamp {
  claim every id in replaces { id.stamp < result }
  claim is_latest_of(result.time, now, replaces)

  stamp = Stamp { time: now, device: @device, number: @version[@device] }
  if replaces.max_by(id => id.stamp) is some(latest) and now <= latest.stamp.time {
    return Stamp { ..stamp, time: latest.stamp.time, step: latest.stamp.step + 1 }
  }

  stamp
}

fn Replica.move_for(self, drop: Drop) -> Move {
  claim is_at_spot(@board, drop.column, drop.spot, result.key)
  claim result.epoch == @board.translations.size and has_shown_labels(@board, result.key)

  key = key_for_drop(@board, drop.column, drop.spot, @device)
  Move { card: drop.card, column: drop.column, key, epoch: @board.translations.size }
}

fn Replica.moves_for(self, drag: Drag) -> List<Move> {
  proved require can_drag(@board, drag)
  claim carry_out(result, drag, @board)
  claim are_labeled(result, @board, @device, @version[@device])
  claim every move in result {
    maker_of(move.key) == @device and not @board.deleted_cards.has(move.card)
  }

  names = drag.selection.names(@board)
  keys = keys_for_drag(@board, drag.column, drag.spot, names.size, @device, @version[@device])
  epoch = @board.translations.size
  moves = List.filled_by(names.size, at => {
    Move { card: names[at], column: drag.column, key: keys[at], epoch }
  })

  prove moves.map(move => move.card) == names and moves.map(move => move.key) == keys
  moves
}

// Applies a change that a device of this board made. Returns false if it's a repeat, or has
// overtaken one that it depends on. Nothing is lost by ignoring that, since `changes_since` will
// give it again.
pub fn Replica.receive(edit self, change: Frozen<Change>) -> ignorable Bool {
  claim @journal == if result { old @journal + [change] } else { old @journal }
  claim result
    == ((old @version).get(change.stamp.device) == change.stamp.number
      and every device, count in change.seen {
        (old @version).get(device) is some(applied) and count <= applied
      })

  claim if change.effect is :clear(_) { identical(@board, old @board) }

  is_next = change.stamp.number == @version[change.stamp.device]
  if not is_next or not includes(@version, change.seen) { return false }
  @apply(change)
  true
}

fn Replica.apply(edit self, take change: Frozen<Change>) {
  proved require @version.get(change.stamp.device) == change.stamp.number

  match change.effect {
    :add_column(name) => @board.add_column(name, change.stamp)
    :delete_column(name) => @board.delete_column(name)
    :place_cards(moves) => @board.place_all(moves, change.stamp)
    :delete_card(name) => @board.delete_card(name)
    :shorten(translation) => @board.shorten(translation)
    :clear(_) => {}
  }

  @version[change.stamp.device] += 1
  @journal.push(change)
}

fn includes(version: Version, other: Version) -> Bool {
  every device, count in other { count <= version[device] }
}

// Returns the changes that a device with this version lacks, in an order that it can apply.
pub fn Replica.changes_since(self, version: Version) -> List<Frozen<Change>> {
  claim result == @journal.filter(change => lacks(version, change))

  var lacking = 0
  for device, count in @version {
    invariant lacking
      == @journal.count(change => change.stamp.device < device and lacks(version, change))

    proof counted_by_device(@journal, version, device)
    lacking += max(count - version[device], 0)
  }

  prove lacking == @journal.count(change => lacks(version, change))

  // They're usually the newest, so search from the end.
  var found = List<Frozen<Change>>()
  for change in reverse @journal {
    if found.size == lacking { break }
    if change.stamp.number >= version[change.stamp.device] { found.push(change) }
  }

  found.reverse()
  found
}
