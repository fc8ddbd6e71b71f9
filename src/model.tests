// A model to check replicas against, which has no keys, stamps or translations. It only knows what
// people did, what their clocks said, and what each screen has shown. model_runs.tests uses it.
import ./actions { Action, Drag, Drop }
import ./boards { Column, Stamp }
import ./conflicts { lost_moves }
import ./helpers { add, move }
import ./journals { Version }
import ./replicas { Replica }

// An action that a device took. Its id is its place in the model's list. A drag is a drop for each
// of its cards, all with one number and time.
pub data Deed {
  id: Int,
  device: Size,
  number: Size,
  action: Action,
  time: Duration,  // by its clock, unless the drop that it saw is later
  chain: Int,      // how many drops of its card led up to it at that same time
  saw: Int?,       // the drop that had put its card where its screen showed it
  knew: Version,   // all that its device had heard of
}

pub type Model {
  deeds: List<Deed> = [],
  shown_above: Set<(Int, Int)> = Set(),  // pairs of drops, as any screen has ever shown them
  ever_listed: Set<Int> = Set(),         // the drops that any screen has listed as lost
}

pub fn Model.new() -> Model { Model {} }

fn Deed.drop(self) -> Drop? {
  if @action is :add_card(drop) | :move_card(drop) { drop } else { none }
}

fn Deed.is_in(self, version: Version) -> Bool { @number < version[@device] }

fn Deed.is_with(self, other: Deed) -> Bool { @device == other.device and @number == other.number }

// How a report tells which deed it means.
data Reported { device: Size, number: Size, time: Duration }

fn Deed.reported(self) -> Reported { Reported { device: @device, number: @number, time: @time } }

fn reported(stamp: Stamp) -> Reported {
  Reported { device: stamp.device, number: stamp.number, time: stamp.time }
}

// Returns the deeds that a replica has heard of, from the earliest to the latest.
pub fn Model.known_to(self, replica: Replica) -> List<Deed> {
  var known = @deeds.filter(deed => deed.is_in(replica.version))
  known.sort_by(deed => (deed.time, deed.chain, deed.device, deed.number))
  known
}

// The latest drop of each card that hasn't been deleted.
fn standing(known: [Deed]) -> Map<Text, Int> {
  var drops = Map<Text, Int>()
  for deed in known {
    if deed.drop() is some(drop) { drops[drop.card] = deed.id }
  }

  for deed in known {
    if deed.action is :delete_card(card) { _ = drops.swap_remove(card) }
  }

  drops
}

// Takes an action, and checks that a drop or a drag does to the screen what it would do to plain
// lists.
pub fn Model.act(edit self, edit replica: Replica, action: Action, now: Duration) {
  known = @known_to(replica)
  before = replica.board.view()
  (device, knew) = (replica.device, copy replica.version)
  allowed: List<Action>? = if action is :drag(drag) {
    @as_drops(drag, before, known)
  } else {
    [action]
  }

  replica.act(action, now) catch _ {
    if action is :drag(_) { expect allowed is none }
    expect replica.version == knew
    return
  }

  parts = allowed else panic("the drag should have been refused")
  drops = standing(known)
  saw: List<Int?> = parts.map(part => match part {
    :move_card(Drop { card, .. }) | :delete_card(card) => copy drops.get(card)
    else => none
  })

  var time = now, chain = 0
  for id in saw.filter_map(id => id) {
    if (@deeds[id].time, @deeds[id].chain) >= (time, chain) {
      time = @deeds[id].time
      chain = @deeds[id].chain + 1
    }
  }

  var expected = before
  for at, part in parts {
    if part is :add_card(drop) | :move_card(drop) { expected = after_drop(expected, drop) }
    @deeds.push(Deed {
      id: @deeds.size,
      device,
      number: knew[device],
      action: part,
      time,
      chain,
      saw: saw[at],
      knew,
    })
  }

  if action is :add_card(_) | :move_card(_) | :drag(_) | :shorten | :clear_lost_moves {
    expect replica.board.view() == expected
  }
}

// Returns a drop for each of a drag's cards, below the one before it, or none if it's refused.
fn Model.as_drops(self, drag: Drag, view: [Column], known: [Deed]) -> List<Action>? {
  cards = try @dragged_cards(drag, view, known)
  if cards.is_empty() or Set.of(cards).size < cards.size { return none }
  column = try view.first_where(shown => shown.name == drag.column)
  if drag.spot is :after(card) and (cards.has(card) or not column.cards.has(card)) { return none }
  List.filled_by(cards.size, at => {
    spot = if at == 0 { drag.spot } else { :after(cards[at - 1]) }
    if drag.selection is :new_cards(_) {
      add(cards[at], drag.column, spot)
    } else {
      move(cards[at], drag.column, spot)
    }
  })
}

fn Model.dragged_cards(self, drag: Drag, view: [Column], known: [Deed]) -> List<Text>? {
  drops = standing(known)
  match drag.selection {
    :new_cards(cards) => if known.any(deed => deed.drop() is some(drop) and cards.has(drop.card)) {
      none
    } else {
      cards
    }
    :cards(cards) => if cards.all(card => drops.has(card)) { cards } else { none }
    :range(first, last) => {
      column = try view.first_where(shown => shown.cards.has(first))
      (start, end) = (try column.cards.find(first), try column.cards.find(last))
      if start <= end { copy column.cards[start..end + 1] } else { none }
    }
    :fallen(column) if known.any(deed => deed.action == :delete_column(column)) =>
      view[view.size - 1].cards.filter(card => @deeds[drops[card]].drop()?.column == column)
    :fallen(_) => none
  }
}

fn after_drop(take columns: List<Column>, drop: Drop) -> List<Column> {
  if drop.spot == :after(drop.card) { return columns }
  for edit column in columns {
    column.cards.retain(card => card != drop.card)
    if column.name != drop.column { continue }
    at = match drop.spot {
      :top => 0
      :bottom => column.cards.size
      :after(card) => 1 + (column.cards.find(card) else panic("the drop was allowed"))
    }

    column.cards.insert(at, drop.card)
  }

  columns
}

pub fn Model.check(edit self, replica: Replica) {
  known = @known_to(replica)
  check_columns(replica, known)
  @check_cards(replica, known)
  @check_drags(replica, known)
  @check_lost_moves(replica, known)
}

fn check_columns(replica: Replica, known: [Deed]) {
  var names = List<Text>()
  for deed in known {
    :add_column(name) = deed.action else continue
    if not known.any(other => other.action == :delete_column(name)) { names.push_unique(name) }
  }

  expect replica.board.view().map(column => column.name) == names + ["unsorted"]
}

fn Model.check_cards(edit self, replica: Replica, known: [Deed]) {
  drops = standing(known)
  view = replica.board.view()
  expect view.flat_map(column => column.cards).sorted() == drops.keys().sorted()
  for column in view {
    for at, card in column.cards {
      drop = @deeds[drops[card]].drop() else panic("only drops stand")
      is_deleted = known.any(deed => deed.action == :delete_column(drop.column))
      expect column.name == if is_deleted { "unsorted" } else { drop.column[..] }

      // No screen ever has two drops the other way round, however late either arrives.
      for above in column.cards[..at] {
        expect not @shown_above.has((drops[card], drops[above]))
        @shown_above.add((drops[above], drops[card]))
      }
    }
  }

  expect Set.of(replica.board.cards.map((_, card) => card.key)).size == drops.size

  // Whatever the clocks say, a card never goes back to where someone took it from.
  for deed in known {
    if deed.drop() is some(drop) and drops.get(drop.card) is some(id) {
      expect not @deeds[id].is_in(deed.knew)
    }
  }
}

// A drag's cards are in its order, and whoever put a card between them had seen the drag.
pub fn Model.check_drags(self, replica: Replica, known: [Deed]) {
  drops = standing(known)
  for column in replica.board.view() {
    deeds = column.cards.map(card => @deeds[drops[card]])
    for at, upper in deeds {
      below = deeds[at + 1..]
      next = below.find_where(deed => deed.is_with(upper)) else continue
      expect upper.id < below[next].id
      expect below[..next].all(between => upper.is_in(between.knew))
    }
  }
}

// The drops that no longer stand, and that nobody who saw them replaced.
fn losers(known: [Deed]) -> Set<Int> {
  drops = standing(known)
  seen = Set.of(known.filter_map(deed => deed.saw))
  var ids = Set<Int>()
  for deed in known {
    drop = deed.drop() else continue
    if drops.get(drop.card) != deed.id and not seen.has(deed.id) { ids.add(deed.id) }
  }

  ids
}

fn Model.check_lost_moves(edit self, replica: Replica, known: [Deed]) {
  lost_ids = losers(known)
  var cleared = Set<Int>()
  for clearing in known.filter(deed => deed.action is :clear_lost_moves) {
    cleared.add_all(losers(known.filter(deed => deed.is_in(clearing.knew))))
  }

  var expected = List<(Text, Text, Reported, Reported, Reported?)>()
  for at, deed in known {
    drop = deed.drop() else continue
    if not lost_ids.has(deed.id) or cleared.has(deed.id) { continue }
    deletion = known.first_where(other => other.action == :delete_card(drop.card))
    winner = known[at + 1..].first_where(later => later.drop()?.card == drop.card)
      else deletion
      else panic("a drop stands unless there's a later one or a deletion")

    // Nobody is said to have beaten a move that they had heard of.
    expect not deed.is_in(winner.knew)

    expected.push(
      (drop.card, drop.column, deed.reported(), winner.reported(), deletion?.reported())
    )
    @ever_listed.add(deed.id)
  }

  // No move vanishes without some screen having listed it.
  expect @ever_listed.has_all(lost_ids)

  expect lost_moves(replica.journal).map(lost => {
    deletion = lost.deletion.map(change => reported(change.stamp))
    (lost.move.card, lost.move.column, reported(lost.stamp), reported(lost.winner.stamp), deletion)
  }) == expected
}
