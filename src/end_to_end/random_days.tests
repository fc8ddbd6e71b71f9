// The days that `random` makes up.
import server/scenarios { CommandResult }
import ./tool { run_tool }

with scenarios

test "a random day ends with all its devices showing one board" {
  ran = run_tool("random --devices 4 --cards 5 --steps 40 --seed 3")
  expect ran.exit_code == 0 and ran.stdout.contains("\noffice, device1, device2, device3\n")
  expect run_tool("random --devices 0").exit_code == 2
}

test "--drags is from 0 to 100, and without it a seed makes the day that it always has" {
  start = """
    == At 158s: 1,008 packets sent, 202 lost, 7 crashes ==

    office, device1, device2
      COLUMN    CARD   KEY  LENGTH
      todo
      doing     card8  v1        2
                card7  w1        2
      done
      column2   card6  z2        2
                card2  zg1       3
                card4  zn2       3
                card5  zr0       3
      unsorted
      Keys: longest 3, mean 2.5, shortened 1 time
    """

  day = "random --seed 7 --cards 3 --steps 300 --max-key 4"
  plain = run_tool(day)
  expect plain.stdout.starts_with(start) and run_tool("{day} --drags 0") == plain

  dragged = run_tool("{day} --drags 100")
  expect dragged.exit_code == 0 and dragged != plain
  expect run_tool("{day} --drags 101") == CommandResult {
    exit_code: 2,
    stderr: "cards: --drags: must be from 0 to 100 (see --help)\n",
  }
}
