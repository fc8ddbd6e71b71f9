import ./conflicts { lost_moves }
import ./helpers { add, settings, three_replicas }
import ./report { report }

type Few = Int where 1 <= it <= 4

fn Workday.with_seed(self, seed: Int) -> Simulation {
  @run(settings(seed, max_key_size: 4, loss: 30, max_delay: 2s))
}

test "a day ends with one board on every device, and no overgrown key" (
  seed: Int,
  devices: Few,
  cards: Few,
) {
  simulation = Workday { devices, cards, steps: 100, drags: each(0, 50) }.with_seed(seed)
  office = simulation.devices[0].node() else panic("the office is running")
  expect office.replica.board.cards.all((_, card) => card.key.size <= 4)
  expect simulation.devices.all(device => device.node()?.replica.board == office.replica.board)
}

// The proofs end at a board's view and its list of lost moves, and people only see the report.
test "a day's report has every card and lost move once, in order" (seed: Int) {
  simulation = Workday { devices: 12, cards: 30, steps: 100, drags: each(0, 50) }.with_seed(seed)
  office = simulation.devices[0].node() else panic("the office is running")
  text = report(simulation)
  (table_rows, some(below)) = text.cut_text("  Keys: ") else panic("a report has key lengths")
  expect table_rows.words().filter(word => word.starts_with("card")).join(" ")
    == office.replica.board.view().flat_map(column => column.cards).join(" ")

  lines = below.lines()[2..]
  lost = lost_moves(office.replica.journal)
  expect lines.size == lost.size
  for at, line in lines {
    loser = simulation.devices[lost[at].stamp.device].name
    winner = simulation.devices[lost[at].winner.stamp.device].name
    expect line.starts_with(
      "    {lost[at].move.card}: {loser}'s move to {lost[at].move.column} at "
    )
    expect line.contains(" lost to {winner}'s ")
  }
}

test "a seed repeats its day, which has crashes, shortenings and lost moves" {
  day = Workday { steps: 1000 }
  text = report(day.with_seed(7))
  expect text == report(day.with_seed(7)) and text != report(day.with_seed(8))
  expect text.contains(" lost to ")
  expect not text.contains(" 0 crashes") and not text.contains("shortened 0 times")
}

test "the given share of moves and additions are drags, of all four kinds" {
  var (office, _, _) = three_replicas()
  office.act(add("card1", "todo"), 0s)
  office.act(add("card2", "done"), 0s)
  office.act(:delete_column("done"), 0s)
  drags: Percent = each(0, 30, 100)
  var kinds = Map<Text, Int>()
  for seed in 0..4000 {
    var team = Team { rng: random.new(seed), drags, cards_named: 2 }
    action = team.choose_action(office.board)
    expect action.refusal(office.board, 0) is none
    kinds.increment(match action {
      :drag(drag) => match drag.selection {
        :new_cards(_) => "new cards"
        :cards(_) => "cards"
        :range(_, _) => "range"
        :fallen(_) => "fallen"
      }
      :add_card(_) | :move_card(_) => "single"
      else => continue
    })
  }

  total = kinds.values().sum()
  dragged = total - (kinds.get("single") else 0)
  match drags {
    0 => expect dragged == 0
    100 => expect dragged == total and kinds.size == 4
    else => expect 27 <= dragged * 100 / total <= 33 and kinds.size == 5
  }
}
