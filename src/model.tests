// Checks replicas against a model that has no keys, stamps or translations. It only knows what
// people did, what their clocks said, and what each screen has shown.
import random
import ./actions { Action, Drag, Drop }
import ./boards { Column, Stamp }
import ./conflicts { lost_moves }
import ./drops { Spot }
import ./helpers { add, catch_up, drag, move }
import ./journals { Version }
import ./random_runs { Mix }
import ./replicas { Replica }

// An action that a device took. Its id is its place in the model's list. A drag is a drop for each
// of its cards, all with one number and time.
data Deed {
  id: Int,
  device: Size,
  number: Size,
  action: Action,
  time: Duration,  // by its clock, unless the drop that it saw is later
  chain: Int,      // how many drops of its card led up to it at that same time
  saw: Int?,       // the drop that had put its card where its screen showed it
  knew: Version,   // all that its device had heard of
}

type Model {
  deeds: List<Deed> = [],
  shown_above: Set<(Int, Int)> = Set(),  // pairs of drops, as any screen has ever shown them
  ever_listed: Set<Int> = Set(),         // the drops that any screen has listed as lost
}

fn Deed.drop(self) -> Drop? {
  if @action is :add_card(drop) | :move_card(drop) { drop } else { none }
}

fn Deed.is_in(self, version: Version) -> Bool { @number < version[@device] }

fn Deed.is_with(self, other: Deed) -> Bool { @device == other.device and @number == other.number }

// How a report tells which deed it means.
data Reported { device: Size, number: Size, time: Duration }

fn Deed.reported(self) -> Reported { Reported { device: @device, number: @number, time: @time } }

fn reported(stamp: Stamp) -> Reported {
  Reported { device: stamp.device, number: stamp.number, time: stamp.time }
}

// Returns the deeds that a replica has heard of, from the earliest to the latest.
fn Model.known_to(self, replica: Replica) -> List<Deed> {
  var known = @deeds.filter(deed => deed.is_in(replica.version))
  known.sort_by(deed => (deed.time, deed.chain, deed.device, deed.number))
  known
}

// The latest drop of each card that hasn't been deleted.
fn standing(known: [Deed]) -> Map<Text, Int> {
  var drops = Map<Text, Int>()
  for deed in known {
    if deed.drop() is some(drop) { drops[drop.card] = deed.id }
  }

  for deed in known {
    if deed.action is :delete_card(card) { _ = drops.swap_remove(card) }
  }

  drops
}

// Takes an action, and checks that a drop or a drag does to the screen what it would do to plain
// lists.
fn Model.act(edit self, edit replica: Replica, action: Action, now: Duration) {
  known = @known_to(replica)
  before = replica.board.view()
  (device, knew) = (replica.device, copy replica.version)
  allowed: List<Action>? = if action is :drag(drag) {
    @as_drops(drag, before, known)
  } else {
    [action]
  }

  replica.act(action, now) catch _ {
    if action is :drag(_) { expect allowed is none }
    expect replica.version == knew
    return
  }

  parts = allowed else panic("the drag should have been refused")
  drops = standing(known)
  saw: List<Int?> = parts.map(part => match part {
    :move_card(Drop { card, .. }) | :delete_card(card) => copy drops.get(card)
    else => none
  })

  var time = now, chain = 0
  for id in saw.filter_map(id => id) {
    if (@deeds[id].time, @deeds[id].chain) >= (time, chain) {
      time = @deeds[id].time
      chain = @deeds[id].chain + 1
    }
  }

  var expected = before
  for at, part in parts {
    if part is :add_card(drop) | :move_card(drop) { expected = after_drop(expected, drop) }
    @deeds.push(Deed {
      id: @deeds.size,
      device,
      number: knew[device],
      action: part,
      time,
      chain,
      saw: saw[at],
      knew,
    })
  }

  if action is :add_card(_) | :move_card(_) | :drag(_) | :shorten | :clear_lost_moves {
    expect replica.board.view() == expected
  }
}

// Returns a drop for each of a drag's cards, below the one before it, or none if it's refused.
fn Model.as_drops(self, drag: Drag, view: [Column], known: [Deed]) -> List<Action>? {
  cards = try @dragged_cards(drag, view, known)
  if cards.is_empty() or Set.of(cards).size < cards.size { return none }
  column = try view.first_where(shown => shown.name == drag.column)
  if drag.spot is :after(card) and (cards.has(card) or not column.cards.has(card)) { return none }
  List.filled_by(cards.size, at => {
    spot = if at == 0 { drag.spot } else { :after(cards[at - 1]) }
    if drag.selection is :new_cards(_) {
      add(cards[at], drag.column, spot)
    } else {
      move(cards[at], drag.column, spot)
    }
  })
}

fn Model.dragged_cards(self, drag: Drag, view: [Column], known: [Deed]) -> List<Text>? {
  drops = standing(known)
  match drag.selection {
    :new_cards(cards) => if known.any(deed => deed.drop() is some(drop) and cards.has(drop.card)) {
      none
    } else {
      cards
    }
    :cards(cards) => if cards.all(card => drops.has(card)) { cards } else { none }
    :range(first, last) => {
      column = try view.first_where(shown => shown.cards.has(first))
      (start, end) = (try column.cards.find(first), try column.cards.find(last))
      if start <= end { copy column.cards[start..end + 1] } else { none }
    }
    :fallen(column) if known.any(deed => deed.action == :delete_column(column)) =>
      view[view.size - 1].cards.filter(card => @deeds[drops[card]].drop()?.column == column)
    :fallen(_) => none
  }
}

fn after_drop(take columns: List<Column>, drop: Drop) -> List<Column> {
  if drop.spot == :after(drop.card) { return columns }
  for edit column in columns {
    column.cards.retain(card => card != drop.card)
    if column.name != drop.column { continue }
    at = match drop.spot {
      :top => 0
      :bottom => column.cards.size
      :after(card) => 1 + (column.cards.find(card) else panic("the drop was allowed"))
    }

    column.cards.insert(at, drop.card)
  }

  columns
}

fn Model.check(edit self, replica: Replica) {
  known = @known_to(replica)
  check_columns(replica, known)
  @check_cards(replica, known)
  @check_drags(replica, known)
  @check_lost_moves(replica, known)
}

fn check_columns(replica: Replica, known: [Deed]) {
  var names = List<Text>()
  for deed in known {
    :add_column(name) = deed.action else continue
    if not known.any(other => other.action == :delete_column(name)) { names.push_unique(name) }
  }

  expect replica.board.view().map(column => column.name) == names + ["unsorted"]
}

fn Model.check_cards(edit self, replica: Replica, known: [Deed]) {
  drops = standing(known)
  view = replica.board.view()
  expect view.flat_map(column => column.cards).sorted() == drops.keys().sorted()
  for column in view {
    for at, card in column.cards {
      drop = @deeds[drops[card]].drop() else panic("only drops stand")
      is_deleted = known.any(deed => deed.action == :delete_column(drop.column))
      expect column.name == if is_deleted { "unsorted" } else { drop.column[..] }

      // No screen ever has two drops the other way round, however late either arrives.
      for above in column.cards[..at] {
        expect not @shown_above.has((drops[card], drops[above]))
        @shown_above.add((drops[above], drops[card]))
      }
    }
  }

  expect Set.of(replica.board.cards.map((_, card) => card.key)).size == drops.size

  // Whatever the clocks say, a card never goes back to where someone took it from.
  for deed in known {
    if deed.drop() is some(drop) and drops.get(drop.card) is some(id) {
      expect not @deeds[id].is_in(deed.knew)
    }
  }
}

// A drag's cards are in its order, and whoever put a card between them had seen the drag.
fn Model.check_drags(self, replica: Replica, known: [Deed]) {
  drops = standing(known)
  for column in replica.board.view() {
    deeds = column.cards.map(card => @deeds[drops[card]])
    for at, upper in deeds {
      below = deeds[at + 1..]
      next = below.find_where(deed => deed.is_with(upper)) else continue
      expect upper.id < below[next].id
      expect below[..next].all(between => upper.is_in(between.knew))
    }
  }
}

// The drops that no longer stand, and that nobody who saw them replaced.
fn losers(known: [Deed]) -> Set<Int> {
  drops = standing(known)
  seen = Set.of(known.filter_map(deed => deed.saw))
  var ids = Set<Int>()
  for deed in known {
    drop = deed.drop() else continue
    if drops.get(drop.card) != deed.id and not seen.has(deed.id) { ids.add(deed.id) }
  }

  ids
}

fn Model.check_lost_moves(edit self, replica: Replica, known: [Deed]) {
  lost_ids = losers(known)
  var cleared = Set<Int>()
  for clearing in known.filter(deed => deed.action is :clear_lost_moves) {
    cleared.add_all(losers(known.filter(deed => deed.is_in(clearing.knew))))
  }

  var expected = List<(Text, Text, Reported, Reported, Reported?)>()
  for at, deed in known {
    drop = deed.drop() else continue
    if not lost_ids.has(deed.id) or cleared.has(deed.id) { continue }
    deletion = known.first_where(other => other.action == :delete_card(drop.card))
    winner = known[at + 1..].first_where(later => later.drop()?.card == drop.card)
      else deletion
      else panic("a drop stands unless there's a later one or a deletion")

    // Nobody is said to have beaten a move that they had heard of.
    expect not deed.is_in(winner.knew)

    expected.push(
      (drop.card, drop.column, deed.reported(), winner.reported(), deletion?.reported())
    )
    @ever_listed.add(deed.id)
  }

  // No move vanishes without some screen having listed it.
  expect @ever_listed.has_all(lost_ids)

  expect lost_moves(replica.journal).map(lost => {
    deletion = lost.deletion.map(change => reported(change.stamp))
    (lost.move.card, lost.move.column, reported(lost.stamp), reported(lost.winner.stamp), deletion)
  }) == expected
}

// Passes on some of the changes that one replica lacks, with gaps, repeats and in any order.
fn gossip(edit rng: random.Rng, edit replicas: List<Replica>, to: Int) {
  var changes = replicas[rng.below(replicas.size)].changes_since(replicas[to].version)
  changes.truncate(rng.below(2 * changes.size + 1))
  if rng.chance(0.3) { changes = rng.sample(changes + changes, changes.size) }
  for change in changes { replicas[to].receive(change) }
}

fn expect_agreement(edit replicas: List<Replica>) {
  for other in 1..replicas.size { catch_up(edit replicas[0], copy replicas[other]) }
  first = copy replicas[0]
  for edit replica in replicas {
    catch_up(edit replica, first)
    expect replica.board == first.board and replica.board.view() == first.board.view()
    expect lost_moves(replica.journal) == lost_moves(first.journal)
  }
}

type Clocks = right | stopped | jumping | skewed

fn Clocks.read(self, edit rng: random.Rng, device: Size, step: Int) -> Duration {
  match self {
    :right => step * 1s
    :stopped => 0s
    :jumping => rng.between(-2, 2) * 1s
    :skewed => step * 1s + [0s, 1_000_000h, -30s][device % 3]
  }
}

// Has random replicas act and gossip, and checks the screen after each step.
fn Model.run(edit self, edit replicas: List<Replica>, seed: u64, clocks: Clocks, mix: Mix) {
  var rng = random.new(seed)
  gossip_chance = 0.1 + 0.5 * rng.float()
  for step in 0..120 {
    at = rng.below(replicas.size)
    if rng.chance(gossip_chance) {
      gossip(edit rng, edit replicas, at)
    } else {
      action = mix.pick(edit rng, replicas[at])
      @act(edit replicas[at], action, clocks.read(edit rng, at, step))
    }

    @check(replicas[at])
  }

  expect_agreement(edit replicas)
  @check(replicas[0])
}

test "every screen agrees with the model after every step, whatever the clocks say" (seed: u64) {
  var model = Model {}, replicas = List.filled_by(3, device => Replica(device, 3))
  model.run(edit replicas, seed, each(Clocks.all), Mix {})
}

// Some of these numbers start or end with others, and so do the keys that they make.
const similar_devices: List<Size> = [0, 1, 10, 11, 12, 110]

// Those devices, all showing so many cards in the column todo.
fn Model.similar_replicas(edit self, card_count: Size) -> List<Replica> {
  var replicas = similar_devices.map(device => Replica(device, 111))
  @act(edit replicas[0], :add_column("todo"), 0s)
  for number in 0..card_count { @act(edit replicas[0], add("card{number}", "todo"), 0s) }
  expect_agreement(edit replicas)
  replicas
}

// Fresh keys get a second letter at 26 cards, so runs cross that line.
test "the model holds with long device numbers, and fresh keys of one or two letters" (seed: u64) {
  var model = Model {}
  var replicas = model.similar_replicas(each(24, 30))
  model.run(edit replicas, seed, Clocks.all[Int(seed % 4)], Mix { card_names: 34 })
}

test "the model holds with drags, whatever the clocks say" (seed: u64) {
  var model = Model {}, replicas = List.filled_by(3, device => Replica(device, 3))
  model.run(edit replicas, seed, Clocks.all[Int(seed % 4)], Mix { card_names: 16, drags: 0.5 })
}

test "the model holds with drags and long device numbers" (seed: u64) {
  var model = Model {}
  var replicas = model.similar_replicas(4)
  model.run(edit replicas, seed, Clocks.all[Int(seed % 4)], Mix { card_names: 34, drags: 0.5 })
}

test "the model holds with clearings, whatever the clocks say" (seed: u64) {
  var model = Model {}, replicas = List.filled_by(3, device => Replica(device, 3))
  clocks = Clocks.all[Int(seed % 4)]
  model.run(edit replicas, seed, clocks, Mix { drags: 0.27, clearings: 0.1 })
}

// Cards come and go, so a device uses a gap again while others still show what was there before.
test "drags stay together in crowded gaps, through shortenings and into the fallback" (seed: u64) {
  var model = Model {}, rng = random.new(seed)
  var replicas = model.similar_replicas(0)
  model.act(edit replicas[0], :add_column("done"), 0s)
  expect_agreement(edit replicas)
  for step in 0..100 {
    at = [0, 1, 1, 2, 3][rng.below(5)]
    if rng.chance(0.3) { gossip(edit rng, edit replicas, at) }
    column = copy replicas[at].board.view()[rng.below(2)]
    card = rng.choice(column.cards) else ""
    spot: Spot = if card == "" { :top } else { :after(card) }
    action: Action = match rng.below(10) {
      0..=1 => add("single{step}", column.name, spot)
      2..=4 => drag(:new_cards(["upper{step}", "lower{step}"]), column.name, spot)
      5..=6 => drag(:range(card, column.cards.last() else ""), "unsorted")
      7 => :delete_card(card)
      else => :shorten
    }

    model.act(edit replicas[at], action, step * 1s)
    model.check_drags(replicas[at], model.known_to(replicas[at]))
  }

  for column in ["todo", "done"] { model.act(edit replicas[0], :delete_column(column), 1h) }
  expect_agreement(edit replicas)
  model.check(replicas[0])
}

// A translation cuts off what a gap's ends share, which here is part of a device's number.
test "similar devices drop cards in one gap, and any of those miss a shortening" {
  var model = Model {}
  var replicas = model.similar_replicas(each(2, 26))
  for at in 1..replicas.size {
    model.act(edit replicas[at], add("early{at}", "todo", :after("card0")), 1s)
  }

  // A device that never hears of the shortening shows the model the order under the old keys.
  var witness = copy replicas[1]
  for replica in replicas { catch_up(edit witness, replica) }
  model.check(witness)
  expect witness.board.view()[0].cards[..7]
    == ["card0", "early1", "early2", "early3", "early5", "early4", "card1"]

  for at in 1..replicas.size {
    if each(false, true) { catch_up(edit replicas[0], copy replicas[at]) }
  }

  // Each uses the gap below its own card under the new keys, before it hears of the late cards.
  model.act(edit replicas[0], :shorten, 2s)
  for at in 1..replicas.size {
    catch_up(edit replicas[at], copy replicas[0])
    model.act(edit replicas[at], add("late{at}", "todo", :after("early{at}")), 3s)
    model.check(replicas[at])
  }

  expect_agreement(edit replicas)
  model.check(replicas[0])

  // There's still room in each of those gaps.
  for above in copy replicas[1].board.view()[0].cards[..11] {
    model.act(edit replicas[1], add("below-{above}", "todo", :after(above)), 4s)
  }

  model.check(replicas[1])
}

test "replicas agree in the end, whatever their clocks say" (seed: u64) {
  var rng = random.new(seed)
  var replicas = List.filled_by(3, device => Replica(device, 3))
  for _ in 0..120 {
    device = rng.below(3)
    action = Mix {}.pick(edit rng, replicas[device])
    replicas[device].act(action, rng.between(-2, 2) * 1s) catch _ {}
    if rng.chance(0.3) { gossip(edit rng, edit replicas, device) }
  }

  expect_agreement(edit replicas)
}
