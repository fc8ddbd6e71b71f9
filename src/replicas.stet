// A device's board, and the journal of the changes that made it.
//
// A change is only applied after all those that its device had seen. So a move never gets here
// before its column, or before the translations that its key was made under.
import ./actions { Action, Drag, Drop, designated }
import ./boards {
  Board, Move, MoveId, Stamp, equal_boards_look_alike, fallback, has_each_card_once, is_above,
  late_moves_keep_their_place,
}
import ./drops { is_at_spot, key_for_drop, keys_for_drag }
import ./sort_keys { maker_of }
import ./translation { Translation }

part agreement, proofs/replicas

// For each device, how many of its changes have been applied.
pub type Version = List<Size>

pub type Effect =
  | add_column(Text)
  | delete_column(Text)
  | moves(List<Move>)  // of the cards that were dropped together, from the top down
  | delete_card(Text)
  | shorten(Frozen<Translation>)

pub type Change {
  pub readonly stamp: Stamp,
  pub readonly seen: Version,           // what its device had applied before it
  pub readonly replaces: List<MoveId>,  // what had put its cards where that device showed them
  pub readonly effect: Effect,
  // Copying a journal touches each change. Without this, a day of 50,000 steps takes 15% longer.
  padding: (Int, Int) = (0, 0),
}
  claim if @effect is :shorten(_) { @stamp.device == designated }
  claim if @effect is :moves(moves) {
    is_one_run(moves) and every move in moves { maker_of(move.key) == @stamp.device }
  }

// The moves put different cards in one column, each below the one before it.
pub spec fn is_one_run(moves: [Move]) -> Bool {
  moves.size > 0 and has_each_card_once(moves) and every j in 0..moves.size {
    every i in 0..j {
      moves[i].column == moves[j].column and moves[i].key < moves[j].key
    }
  }
}

pub spec fn has_move(change: Change, move: Move) -> Bool {
  change.effect is :moves(moves) and moves.has(move)
}

pub type Replica {
  pub readonly device: Size,
  pub readonly version: Version,
  pub readonly board: Board = Board(),
  pub readonly journal: List<Frozen<Change>> = [],  // in the order that they were applied
}
  // Each device's changes are applied once, and in the order that it made them.
  claim every change in @journal {
    change.stamp.device < @version.size and change.stamp.number < @version[change.stamp.device]
  }
  claim is_in_sequence(@journal) and is_counted_by(@journal, @version)
  // The board is what these changes make, by rules that don't ask which of them arrived first.
  claim has_deletions_of(@board, @journal)
  claim has_latest_moves_of(@board, @journal)
  claim has_earliest_columns_of(@board, @journal)
  claim @board.translations == shortenings(@journal)
  // No change is ever forgotten.
  claim every method { (old @journal).is_prefix_of(@journal) }

pub fn Replica.new(device: Size, device_count: Size) -> Replica {
  require device < device_count

  Replica { device, version: List.filled(device_count, 0) }
}

// Takes an action on this device's screen, or fails with a Refusal.
pub fn Replica.act(edit self, action: Action, now: Duration) {
  claim if fails { identical(self, old self) }
  claim if action is :shorten { succeeds == (old @device == designated) }

  // Whatever is on this screen can be deleted, except the fallback, and a new column can be added.
  claim if action is :delete_card(name) { succeeds == (old @board.cards).has(name) }
  claim if action is :delete_column(name) { succeeds == (old @board.columns).has(name) }
  claim if action is :add_column(name) { succeeds == is_new_column(old @board, name) }

  // A card on this screen, or one with a new name, can be dropped at any spot on it.
  claim if action is :move_card(drop) {
    succeeds == ((old @board.cards).has(drop.card) and is_on_screen(old @board, drop))
  }

  claim if action is :add_card(drop) {
    succeeds == (is_new_card(old @board, drop.card) and is_on_screen(old @board, drop))
  }

  // A drop takes effect on its own screen, however wrong anyone's clock is. The card is at its
  // spot, and its move carries that key and names the shortening that the key was made under.
  claim if succeeds and action is :add_card(drop) | :move_card(drop) {
    @board.cards.get(drop.card) is some(card)
      and @board.shown_in(card) == drop.column
      and is_at_spot(old @board, drop.column, drop.spot, card.key)
      and card.move.key == card.key
      and card.move.epoch == @board.translations.size
  }

  // No other card moves, or has the dropped card's key.
  claim if succeeds and action is :add_card(drop) | :move_card(drop) {
    identical(@board.columns, old @board.columns) and every other: Text {
      other == drop.card
        or (@board.cards.get(other) == (old @board.cards).get(other)
          and @board.cards.get(other)?.key != @board.cards[drop.card].key)
    }
  }

  // Shortening adds or removes no card, and changes no card's column or order.
  claim if succeeds and action is :shorten {
    identical(@board.columns, old @board.columns)
      and (every name: Text {
        @board.cards.get(name)?.move == (old @board.cards).get(name)?.move
      })
      and every a, was_a in old @board.cards {
        every b, was_b in old @board.cards {
          (@board.cards[a].key < @board.cards[b].key) == (was_a.key < was_b.key)
        }
      }
  }

  // The journal, which is what other devices get, gains one change.
  claim if succeeds {
    @journal.last() is some(change)
      and @journal == old @journal + [change]
      and change.seen == old @version
      and records(change, action, old @board, @board)
  }

  // It has this device's name, and the time by its clock unless a move that it replaces is later.
  claim if succeeds {
    @journal.last() is some(change)
      and change.stamp.device == old @device
      and is_latest_of(change.stamp.time, now, change.replaces)
  }

  if action.refusal(@board, @device) is some(refusal) { fail refusal }
  replaces: List<MoveId> = match action {
    :move_card(drop) => [@shown_move(drop.card)]
    :drag(Drag { selection: :new_cards(_), .. }) => []
    :drag(drag) => drag.selection.names(@board).map(name => @shown_move(name))
    :delete_card(name) => [@shown_move(name)]
    :add_column(_) | :delete_column(_) | :add_card(_) | :shorten => []
  }

  stamp = @next_stamp(now, replaces)
  @apply(Frozen.of(Change { stamp, seen: @version, replaces, effect: @effect_of(action) }))

  // A move under the current keys isn't translated. Saying so keeps the proof quick.
  prove if action is :add_card(drop) | :move_card(drop) {
    @board.cards.get(drop.card) is some(card) and card.key == card.move.key
  }
}

// The change says what was done, and only replaces the move that the screen showed for its card.
spec fn records(change: Change, action: Action, before: Board, after: Board) -> Bool {
  match action {
    :add_card(drop) | :move_card(drop) => after.cards.get(drop.card) is some(card)
      and card.move.card == drop.card
      and card.move.column == drop.column
      and change.effect == :moves([card.move])
      and change.stamp == card.stamp
      and are_shown_moves(change.replaces, [drop.card], before)
    :drag(drag) => change.effect is :moves(moves)
      and are_shown_moves(change.replaces, moves.map(move => move.card), before)
      and every move in moves {
        move.column == drag.column
          and after.cards.get(move.card) is some(card)
          and card.move == move
          and card.stamp == change.stamp
      }
    :delete_card(name) =>
      change.effect == :delete_card(name) and are_shown_moves(change.replaces, [name], before)
    :add_column(name) => change.effect == :add_column(name) and change.replaces.is_empty()
    :delete_column(name) => change.effect == :delete_column(name) and change.replaces.is_empty()
    :shorten => change.effect is :shorten(_) and change.replaces.is_empty()
  }
}

// These are the moves that the board shows for those cards, and no others.
spec fn are_shown_moves(ids: [MoveId], names: [Text], board: Board) -> Bool {
  (every id in ids {
    names.has(id.card) and board.cards.get(id.card)?.stamp == id.stamp
  })
    and every name in names {
      if board.cards.has(name) {
        any id in ids { id.card == name }
      }
    }
}

spec fn is_latest_of(time: Duration, now: Duration, replaces: [MoveId]) -> Bool {
  now <= time
    and (every id in replaces { id.stamp.time <= time })
    and (time == now or any id in replaces { id.stamp.time == time })
}

spec fn is_new_card(board: Board, card: Text) -> Bool {
  not board.cards.has(card) and not board.deleted_cards.has(card)
}

spec fn is_new_column(board: Board, column: Text) -> Bool {
  column != fallback and not board.columns.has(column) and not board.deleted_columns.has(column)
}

spec fn is_on_screen(board: Board, drop: Drop) -> Bool {
  (drop.column == fallback or board.columns.has(drop.column))
    and if drop.spot is :after(name) {
      board.cards.get(name) is some(above) and board.shown_in(above) == drop.column
    }
}

fn Replica.shown_move(self, card: Str) -> MoveId {
  MoveId { card, stamp: @board.cards[card].stamp }
}

fn Replica.next_stamp(self, now: Duration, replaces: [MoveId]) -> Stamp {
  claim every id in replaces { id.stamp < result }

  stamp = Stamp { time: now, device: @device, number: @version[@device] }
  if replaces.max_by(id => id.stamp) is some(latest) and now <= latest.stamp.time {
    return Stamp { ..stamp, time: latest.stamp.time, step: latest.stamp.step + 1 }
  }

  stamp
}

fn Replica.effect_of(self, action: Action) -> Effect {
  match action {
    :add_column(name) => :add_column(name)
    :delete_column(name) => :delete_column(name)
    :add_card(drop) | :move_card(drop) => :moves([@move_for(drop)])
    :drag(drag) => :moves(@moves_for(drag))
    :delete_card(name) => :delete_card(name)
    :shorten => :shorten(Frozen.of(@board.fresh_keys()))
  }
}

fn Replica.move_for(self, drop: Drop) -> Move {
  claim is_at_spot(@board, drop.column, drop.spot, result.key)
  claim result.epoch == @board.translations.size

  key = key_for_drop(@board, drop.column, drop.spot, @device)
  Move { card: drop.card, column: drop.column, key, epoch: @board.translations.size }
}

fn Replica.moves_for(self, drag: Drag) -> List<Move> {
  names = drag.selection.names(@board)
  keys = keys_for_drag(@board, drag.column, drag.spot, names.size, @device, @version[@device])
  epoch = @board.translations.size
  List.filled_by(names.size, at => Move {
    card: names[at],
    column: drag.column,
    key: keys[at],
    epoch,
  })
}

// Applies a change that a device of this board made. Returns false if it's a repeat, or has
// overtaken one that it depends on. Nothing is lost by ignoring that, since `changes_since` will
// give it again.
pub fn Replica.receive(edit self, change: Frozen<Change>) -> ignorable Bool {
  claim @journal == if result { old @journal + [change] } else { old @journal }
  claim result
    == ((old @version).get(change.stamp.device) == change.stamp.number
      and every device, count in change.seen {
        (old @version).get(device) is some(applied) and count <= applied
      })

  is_next = change.stamp.number == @version[change.stamp.device]
  if not is_next or not includes(@version, change.seen) { return false }
  @apply(change)
  true
}

fn Replica.apply(edit self, take change: Frozen<Change>) {
  proved require @version.get(change.stamp.device) == change.stamp.number

  match change.effect {
    :add_column(name) => @board.add_column(name, change.stamp)
    :delete_column(name) => @board.delete_column(name)
    :moves(moves) => @board.place_all(moves, change.stamp)
    :delete_card(name) => @board.delete_card(name)
    :shorten(translation) => @board.shorten(translation)
  }

  @version[change.stamp.device] += 1
  @journal.push(change)
}

fn includes(version: Version, other: Version) -> Bool {
  every device, count in other { count <= version[device] }
}

// Returns the changes that a device with this version lacks, in an order that it can apply.
pub fn Replica.changes_since(self, version: Version) -> List<Frozen<Change>> {
  claim result == @journal.filter(change => lacks(version, change))

  var lacking = 0
  for device, count in @version {
    invariant lacking
      == @journal.count(change => change.stamp.device < device and lacks(version, change))

    proof counted_by_device(@journal, version, device)
    lacking += max(count - version[device], 0)
  }

  prove lacking == @journal.count(change => lacks(version, change))

  // They're usually the newest, so search from the end.
  var found = List<Frozen<Change>>()
  for change in reverse @journal {
    if found.size == lacking { break }
    if change.stamp.number >= version[change.stamp.device] { found.push(change) }
  }

  found.reverse()
  found
}

spec fn lacks(version: Version, change: Change) -> Bool {
  version.get(change.stamp.device) is some(count) and change.stamp.number >= count
}
