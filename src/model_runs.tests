// Has replicas act and gossip at random, and checks their screens against model.tests.
import random
import ./actions { Action }
import ./conflicts { lost_moves }
import ./drops { Spot }
import ./helpers { add, catch_up, drag }
import ./model { Model }
import ./random_runs { Mix }
import ./replicas { Replica }

// Passes on some of the changes that one replica lacks, with gaps, repeats and in any order.
fn gossip(edit rng: random.Rng, edit replicas: List<Replica>, to: Int) {
  var changes = replicas[rng.below(replicas.size)].changes_since(replicas[to].version)
  changes.truncate(rng.below(2 * changes.size + 1))
  if rng.chance(0.3) { changes = rng.sample(changes + changes, changes.size) }
  for change in changes { replicas[to].receive(change) }
}

fn expect_agreement(edit replicas: List<Replica>) {
  for other in 1..replicas.size { catch_up(edit replicas[0], copy replicas[other]) }
  first = copy replicas[0]
  for edit replica in replicas {
    catch_up(edit replica, first)
    expect replica.board == first.board and replica.board.view() == first.board.view()
    expect lost_moves(replica.journal) == lost_moves(first.journal)
  }
}

type Clocks = right | stopped | jumping | skewed

fn Clocks.read(self, edit rng: random.Rng, device: Size, step: Int) -> Duration {
  match self {
    :right => step * 1s
    :stopped => 0s
    :jumping => rng.between(-2, 2) * 1s
    :skewed => step * 1s + [0s, 1_000_000h, -30s][device % 3]
  }
}

fn clocks_for(seed: u64) -> Clocks { Clocks.all[Int(seed % 4)] }

fn empty_replicas() -> List<Replica> { List.filled_by(3, device => Replica(device, 3)) }

// Has random replicas act and gossip, and checks the screen after each step.
fn Model.run(edit self, edit replicas: List<Replica>, seed: u64, clocks: Clocks, mix: Mix) {
  var rng = random.new(seed)
  gossip_chance = 0.1 + 0.5 * rng.float()
  for step in 0..120 {
    at = rng.below(replicas.size)
    if rng.chance(gossip_chance) {
      gossip(edit rng, edit replicas, at)
    } else {
      action = mix.pick(edit rng, replicas[at])
      @act(edit replicas[at], action, clocks.read(edit rng, at, step))
    }

    @check(replicas[at])
  }

  expect_agreement(edit replicas)
  @check(replicas[0])
}

test "every screen agrees with the model after every step, whatever the clocks say" (seed: u64) {
  var model = Model(), replicas = empty_replicas()
  model.run(edit replicas, seed, each(Clocks.all), Mix {})
}

// Some of these numbers start or end with others, and so do the keys that they make.
const similar_devices: List<Size> = [0, 1, 10, 11, 12, 110]

// Those devices, all showing so many cards in the column todo.
fn Model.similar_replicas(edit self, card_count: Size) -> List<Replica> {
  var replicas = similar_devices.map(device => Replica(device, 111))
  @act(edit replicas[0], :add_column("todo"), 0s)
  for number in 0..card_count { @act(edit replicas[0], add("card{number}", "todo"), 0s) }
  expect_agreement(edit replicas)
  replicas
}

// Fresh keys get a second letter at 26 cards, so runs cross that line.
test "the model holds with long device numbers, and fresh keys of one or two letters" (seed: u64) {
  var model = Model()
  var replicas = model.similar_replicas(each(24, 30))
  model.run(edit replicas, seed, clocks_for(seed), Mix { card_names: 34 })
}

test "the model holds with drags, whatever the clocks say" (seed: u64) {
  var model = Model(), replicas = empty_replicas()
  model.run(edit replicas, seed, clocks_for(seed), Mix { card_names: 16, drags: 0.5 })
}

test "the model holds with drags and long device numbers" (seed: u64) {
  var model = Model()
  var replicas = model.similar_replicas(4)
  model.run(edit replicas, seed, clocks_for(seed), Mix { card_names: 34, drags: 0.5 })
}

test "the model holds with clearings, whatever the clocks say" (seed: u64) {
  var model = Model(), replicas = empty_replicas()
  clocks = clocks_for(seed)
  model.run(edit replicas, seed, clocks, Mix { drags: 0.27, clearings: 0.1 })
}

// Cards come and go, so a device uses a gap again while others still show what was there before.
test "drags stay together in crowded gaps, through shortenings and into the fallback" (seed: u64) {
  var model = Model(), rng = random.new(seed)
  var replicas = model.similar_replicas(0)
  model.act(edit replicas[0], :add_column("done"), 0s)
  expect_agreement(edit replicas)
  for step in 0..100 {
    at = [0, 1, 1, 2, 3][rng.below(5)]
    if rng.chance(0.3) { gossip(edit rng, edit replicas, at) }
    column = copy replicas[at].board.view()[rng.below(2)]
    card = rng.choice(column.cards) else ""
    spot: Spot = if card == "" { :top } else { :after(card) }
    action: Action = match rng.below(10) {
      0..=1 => add("single{step}", column.name, spot)
      2..=4 => drag(:new_cards(["upper{step}", "lower{step}"]), column.name, spot)
      5..=6 => drag(:range(card, column.cards.last() else ""), "unsorted")
      7 => :delete_card(card)
      else => :shorten
    }

    model.act(edit replicas[at], action, step * 1s)
    model.check_drags(replicas[at], model.known_to(replicas[at]))
  }

  for column in ["todo", "done"] { model.act(edit replicas[0], :delete_column(column), 1h) }
  expect_agreement(edit replicas)
  model.check(replicas[0])
}

// A translation cuts off what a gap's ends share, which here is part of a device's number.
test "similar devices drop cards in one gap, and any of those miss a shortening" {
  var model = Model()
  var replicas = model.similar_replicas(each(2, 26))
  for at in 1..replicas.size {
    model.act(edit replicas[at], add("early{at}", "todo", :after("card0")), 1s)
  }

  // A device that never hears of the shortening shows the model the order under the old keys.
  var witness = copy replicas[1]
  for replica in replicas { catch_up(edit witness, replica) }
  model.check(witness)
  expect witness.board.view()[0].cards[..7]
    == ["card0", "early1", "early2", "early3", "early5", "early4", "card1"]

  for at in 1..replicas.size {
    if each(false, true) { catch_up(edit replicas[0], copy replicas[at]) }
  }

  // Each uses the gap below its own card under the new keys, before it hears of the late cards.
  model.act(edit replicas[0], :shorten, 2s)
  for at in 1..replicas.size {
    catch_up(edit replicas[at], copy replicas[0])
    model.act(edit replicas[at], add("late{at}", "todo", :after("early{at}")), 3s)
    model.check(replicas[at])
  }

  expect_agreement(edit replicas)
  model.check(replicas[0])

  // There's still room in each of those gaps.
  for above in copy replicas[1].board.view()[0].cards[..11] {
    model.act(edit replicas[1], add("below-{above}", "todo", :after(above)), 4s)
  }

  model.check(replicas[1])
}

// The model's runs end with the same check, but they have fewer actions, and they're so slow that a
// thorough test gives them under a tenth as many seeds with jumping clocks as it gives this.
test "replicas agree in the end, whatever their clocks say" (seed: u64) {
  var rng = random.new(seed)
  var replicas = empty_replicas()
  for step in 0..120 {
    device = rng.below(3)
    action = Mix {}.pick(edit rng, replicas[device])
    replicas[device].act(action, Clocks.jumping.read(edit rng, device, step)) catch _ {}
    if rng.chance(0.3) { gossip(edit rng, edit replicas, device) }
  }

  expect_agreement(edit replicas)
}
