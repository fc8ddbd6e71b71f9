// Checks replicas against a model that has no keys, stamps or translations. It only knows what
// people did, in what order, and what each screen has shown.
import random
import ./actions { Action, Drop }
import ./boards { Column }
import ./conflicts { lost_moves }
import ./helpers { any_action, catch_up }
import ./replicas { Replica }

// An action that a device took. Its id is its place in the model's list, so a later one's is
// greater.
data Deed { id: Int, device: Size, number: Size, action: Action, saw: Int? }

type Model {
  deeds: List<Deed> = [],
  shown_above: Set<(Int, Int)> = Set(),  // pairs of drops, as any screen has ever shown them
}

fn Deed.drop(self) -> Drop? {
  if @action is :add_card(drop) | :move_card(drop) { drop } else { none }
}

fn Model.known_to(self, replica: Replica) -> List<Deed> {
  @deeds.filter(deed => deed.number < replica.version[deed.device])
}

// The latest drop of each card that hasn't been deleted.
fn standing(known: [Deed]) -> Map<Text, Deed> {
  var drops = Map<Text, Deed>()
  for deed in known {
    if deed.drop() is some(drop) { drops[drop.card] = deed }
  }

  for deed in known {
    if deed.action is :delete_card(card) { _ = drops.swap_remove(card) }
  }

  drops
}

// Takes an action, and checks that a drop does to the screen what it would do to plain lists.
fn Model.act(edit self, edit replica: Replica, action: Action, now: Duration) {
  card: Text? = match action {
    :move_card(drop) => drop.card
    :delete_card(name) => name
    else => none
  }

  saw = if card is some(name) { standing(@known_to(replica)).get(name)?.id } else { none }
  number = replica.version[replica.device]
  before = replica.board.view()
  replica.act(action, now) catch _ { return }
  @deeds.push(Deed { id: @deeds.size, device: replica.device, number, action, saw })
  if action is :add_card(drop) | :move_card(drop) {
    expect replica.board.view() == after_drop(before, drop)
  }

  if action is :shorten { expect replica.board.view() == before }
}

fn after_drop(take columns: List<Column>, drop: Drop) -> List<Column> {
  if drop.spot == :after(drop.card) { return columns }
  for edit column in columns {
    column.cards.retain(card => card != drop.card)
    if column.name != drop.column { continue }
    at = match drop.spot {
      :top => 0
      :bottom => column.cards.size
      :after(card) => 1 + (column.cards.find(card) else panic("the drop was allowed"))
    }

    column.cards.insert(at, drop.card)
  }

  columns
}

fn Model.check(edit self, replica: Replica) {
  known = @known_to(replica)
  drops = standing(known)
  view = replica.board.view()
  expect view.flat_map(column => column.cards).sorted() == drops.keys().sorted()
  for column in view {
    for at, card in column.cards {
      drop = drops[card].drop() else panic("only drops stand")
      is_deleted = known.any(deed => deed.action == :delete_column(drop.column))
      expect column.name == if is_deleted { "unsorted" } else { drop.column[..] }

      // No screen ever has two drops the other way round, however late either arrives.
      for above in column.cards[..at] {
        expect not @shown_above.has((drops[card].id, drops[above].id))
        @shown_above.add((drops[above].id, drops[card].id))
      }
    }
  }

  expect Set.of(replica.board.cards.map((_, card) => card.key)).size == drops.size

  seen = Set.of(known.filter_map(deed => deed.saw))
  lost = known.filter(deed => {
    deed.drop() is some(drop) and drops.get(drop.card)?.id != deed.id and not seen.has(deed.id)
  })

  expect lost_moves(replica.journal).map(each => (each.stamp.device, each.stamp.number))
    == lost.map(deed => (deed.device, deed.number))
}

// Passes on some of the changes that one replica lacks, with gaps, repeats and in any order.
fn gossip(edit rng: random.Rng, edit replicas: List<Replica>, to: Int) {
  var changes = replicas[rng.below(replicas.size)].changes_since(replicas[to].version)
  changes.truncate(rng.below(2 * changes.size + 1))
  if rng.chance(0.3) { changes = rng.sample(changes + changes, changes.size) }
  for change in changes { replicas[to].receive(change) }
}

fn expect_agreement(edit replicas: List<Replica>) {
  for other in 1..replicas.size { catch_up(edit replicas[0], copy replicas[other]) }
  first = copy replicas[0]
  for edit replica in replicas {
    catch_up(edit replica, first)
    expect replica.board == first.board and replica.board.view() == first.board.view()
    expect lost_moves(replica.journal) == lost_moves(first.journal)
  }
}

test "every screen agrees with the model after every step" (seed: u64) {
  var rng = random.new(seed), model = Model {}
  var replicas = List.filled_by(3, device => Replica(device, 3))
  gossip_chance = 0.1 + 0.5 * rng.float()
  for step in 0..120 {
    device = rng.below(3)
    if rng.chance(gossip_chance) {
      gossip(edit rng, edit replicas, device)
    } else {
      action = any_action(edit rng, replicas[device])
      model.act(edit replicas[device], action, step * 1s)
    }

    model.check(replicas[device])
  }

  expect_agreement(edit replicas)
  model.check(replicas[0])
}

test "replicas agree in the end, whatever their clocks say" (seed: u64) {
  var rng = random.new(seed)
  var replicas = List.filled_by(3, device => Replica(device, 3))
  for _ in 0..120 {
    device = rng.below(3)
    action = any_action(edit rng, replicas[device])
    replicas[device].act(action, rng.between(-2, 2) * 1s) catch _ {}
    if rng.chance(0.3) { gossip(edit rng, edit replicas, device) }
  }

  expect_agreement(edit replicas)
}
