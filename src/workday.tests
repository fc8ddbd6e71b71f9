import ./network { Conditions }
import ./report { report }

type Few = Int where 1 <= it <= 4

fn settings(seed: Int) -> Settings {
  Settings { seed, conditions: Conditions { loss: 30, max_delay: 2s }, max_key_size: 4 }
}

test "a day ends with one board on every device, and no overgrown key" (
  seed: Int,
  devices: Few,
  cards: Few,
) {
  simulation = Workday { devices, cards, steps: 100 }.run(settings(seed))
  office = simulation.devices[0].node() else panic("the office is running")
  expect office.replica.board.cards.all((_, card) => card.key.size <= 4)
  expect simulation.devices.all(device => device.node()?.replica.board == office.replica.board)
}

test "a seed repeats its day, which has crashes, shortenings and lost moves" {
  text = report(Workday {}.run(settings(7)))
  expect text == report(Workday {}.run(settings(7))) and text != report(Workday {}.run(settings(8)))
  expect text.contains(" lost to ")
  expect not text.contains(" 0 crashes") and not text.contains("shortened 0 times")
}
