// The days that `random` makes up.
import server/scenarios { CommandResult }
import ./tool { run_tool }

with scenarios

test "a random day ends with all its devices showing one board" {
  ran = run_tool("random --devices 4 --cards 5 --steps 40 --seed 3")
  expect ran.exit_code == 0 and ran.stdout.contains("\noffice, device1, device2, device3\n")
  expect run_tool("random --devices 0").exit_code == 2
}

test "--drags is from 0 to 100, and without it a seed makes the day that it always has" {
  start = """
    == At 158s: 1,008 packets sent, 202 lost, 7 crashes ==

    office, device1, device2
      COLUMN    CARD   KEY  LENGTH
      todo
      doing     card8  v1        2
                card7  w1        2
      done
      column2   card6  z2        2
                card2  zg1       3
                card4  zn2       3
                card5  zr0       3
      unsorted
      Keys: longest 3, mean 2.5, shortened 1 time
    """

  day = "random --seed 7 --cards 3 --steps 300 --max-key 4"
  plain = run_tool(day)
  expect plain.stdout.starts_with(start) and run_tool("{day} --drags 0") == plain

  dragged = run_tool("{day} --drags 100")
  expect dragged.exit_code == 0 and dragged != plain
  expect run_tool("{day} --drags 101") == CommandResult {
    exit_code: 2,
    stderr: "cards: --drags: must be from 0 to 100 (see --help)\n",
  }
}

test "with drags too, a seed makes the day that it always has" {
  ran = run_tool("random --seed 5 --devices 3 --cards 5 --steps 60 --drags 30 --max-key 12")
  expect ran.exit_code == 0 and ran.stderr == ""
  expect ran.stdout == """
    == At 33s: 280 packets sent, 63 lost, 1 crash ==

    office, device1, device2
      COLUMN    CARD   KEY           LENGTH
      doing     card3  w1t:f1             6
                card2  w1t:i1             6
                card4  w1t:k1             6
                card1  w1t:u1             6
      review
      column1   card5  g0                 2
                card6  n0bb:o0bf:i0      12
                card7  n0bb:o0bf:q0      12
      column2
      column3
      unsorted
      Keys: longest 12, mean 7.1, shortened 0 times
      Lost moves:
        card3: office's move to review at 7.649s lost to device2's move to todo at 8.831s
        card3: office's move to review at 12.744s lost to device2's move to doing at 13.566s
        card5: device2's move to review at 15.677s lost to device1's move to review at 16.514s
        card1: device1's move to review at 20.27s lost to device2's move to doing at 20.519s
        card3: device1's move to review at 23.704s lost to office's move to doing at 25.868s
        card1: device1's move to review at 23.704s lost to office's move to doing at 25.868s
        card5: device1's move to review at 24.954s lost to office's move to review at 25.01s
        card1: office's move to doing at 27.621s lost to device1's move to doing at 30.128s
        card5: device1's move to doing at 30.128s lost to office's move to column1 at 30.742s

    """
}
