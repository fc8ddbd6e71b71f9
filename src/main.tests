// These tests run the real main on a simulated machine.
import server/scenarios { CommandResult }
import ./end_to_end/tool { output_of, predictable, run_tool, synced_team }

with scenarios

test "a show step prints the screens while they differ, and they agree at the end" {
  ran = run_tool("run train.txt")
  expect ran.exit_code == 0 and ran.stderr == ""
  expect ran.stdout.contains("\nann (offline)\n") and ran.stdout.contains("\nbob\n  Crashed\n")
  expect ran.stdout.ends_with("""

    office, ann, bob
      COLUMN    CARD    KEY   LENGTH
      todo      test    f          1
                design  k          1
                docs    k.r1       4
                ship    u          1
      done
      unsorted  build   k.n1       4  from deleted column review
      Keys: longest 4, mean 2.2, shortened 1 time
      Lost moves:
        test: ann's move to done at 4.002s lost to bob's move to todo at 4.003s

    """)
}

test "a mistake in a script is reported with its line" {
  expect run_tool("run -", input: "devices ann\nbob: crash\n")
    == CommandResult { exit_code: 1, stderr: "cards: line 2: there's no device bob\n" }
  expect run_tool("run -", input: "devices ann\n\nann: move a to unsorted\n") == CommandResult {
    exit_code: 1,
    stderr: "cards: line 3: ann: there's no card a on this screen\n",
  }

  expect run_tool("run -", input: "devices ann\nann: crash\nann: shorten\n")
    == CommandResult { exit_code: 1, stderr: "cards: line 3: ann: the device has crashed\n" }
}

test "a line may end in a carriage return, even after a comment" {
  script = "devices ann\nann: add column todo  # first\rann: add card docs to todo\n"
  ran = run_tool("run -", input: script)
  expect ran.exit_code == 0 and ran.stdout.contains("\n  todo      docs  n0        2\n")
  expect run_tool("run -", input: script.replace("\n", "\r")) == ran
}

test "a missing file or an option that's out of range exits with 2" {
  expect run_tool("run x")
    == CommandResult { exit_code: 2, stderr: "cards: \"x\": no such file or folder\n" }
  expect run_tool("run train.txt --loss 100")
    == CommandResult { exit_code: 2, stderr: "cards: --loss: must be from 0 to 99 (see --help)\n" }

  expect run_tool("run train.txt --max-key 0")
    == CommandResult { exit_code: 2, stderr: "cards: --max-key: must be at least 1 (see --help)\n" }

  expect run_tool("run train.txt --max-delay=-1s") == CommandResult {
    exit_code: 2,
    stderr: "cards: --max-delay has to be a length of time, such as 250ms, 30s or 1h30m (see --help)\n",
  }
}

test "a random day ends with all its devices showing one board" {
  ran = run_tool("random --devices 4 --cards 5 --steps 40 --seed 3")
  expect ran.exit_code == 0 and ran.stdout.contains("\noffice, device1, device2, device3\n")
  expect run_tool("random --devices 0").exit_code == 2
}

test "--brief shortens every report of both commands" {
  ran = run_tool("run train.txt --brief")
  expect ran.exit_code == 0 and ran.stdout.count("== Boards ==\n") == 2
  expect ran.stdout.ends_with("""

    office, ann, bob
      todo: test design docs ship
      done:
      unsorted: build
      Lost moves:
        test: ann's move to done at 4.002s lost to bob's move to todo at 4.003s

    """)
  expect run_tool("random --brief --devices 2 --cards 5 --steps 0").stdout == """
    == Boards ==

    office, device1
      todo: card4
      doing: card1 card5
      review: card2
      done: card3
      unsorted:
      Lost moves: none

    """
}

test "lists and ranges land in order at their spots" {
  script = """
    devices ann
    ann: add column todo
    ann: add column done
    ann: add cards a b c d e to todo
    ann: add cards x y to done
    show
    ann: drag cards d x a to done after y
    ann: add cards q p to todo at top
    ann: drag range p c to todo at bottom
    """

  expect output_of(script, "--brief") == """
    == Boards ==

    ann
      todo: a b c d e
      done: x y
      unsorted:
      Lost moves: none

    == Boards ==

    ann
      todo: q e p b c
      done: y d x a
      unsorted:
      Lost moves: none

    """
}

test "lists that are added offline in one gap don't interleave, however keys are shortened" {
  script = """
    devices office ann bob
    office: add column todo
    office: add column left
    office: add column right
    office: add card first to todo
    office: add card last to todo
    sync
    ann: offline
    bob: offline
    ann: add cards a1 a2 a3 to todo after first
    bob: add cards b1 b2 b3 to todo after first
    office: shorten
    office: add card x to todo after first
    office: shorten
    ann: online
    bob: online
    sync
    # Each range has just its own three cards, whichever came first.
    office: drag range a1 a3 to left
    office: drag range b1 b3 to right
    sync
    """

  expect output_of(script, "--brief") == """
    == Boards ==

    office, ann, bob
      todo: first x last
      left: a1 a2 a3
      right: b1 b2 b3
      unsorted:
      Lost moves: none

    """
}

test "a card that's moved later or deleted leaves a drag, and the rest keep their order" {
  script = """
    devices office ann bob
    office: add column todo
    office: add column doing
    office: add column done
    office: add card a to todo
    office: add card b to todo
    office: add card c to todo
    office: add card d to todo
    office: add card e to todo
    sync
    bob: offline
    ann: drag cards e d c b a to doing
    wait 10s
    office: move d to done
    bob: move c to todo at top
    bob: delete card b
    bob: online
    sync
    """

  expect output_of(script, "--brief {predictable}") == """
    == Boards ==

    office, ann, bob
      todo: c
      doing: e a
      done: d
      unsorted:
      Lost moves:
        c: ann's move to doing at 1s lost to bob's move to todo at 11.002s
        b: ann's move to doing at 1s lost to bob's deletion at 11.003s

    """
}

test "two drags compete card by card" {
  script = """
    devices office ann bob
    office: add column todo
    office: add column doing
    office: add column done
    office: add card a to todo
    office: add card b to todo
    office: add card c to todo
    office: add card d to todo
    sync
    ann: offline
    bob: offline
    ann: drag cards c a b d to doing
    bob: drag range b c to done
    ann: online
    bob: online
    sync
    """

  expect output_of(script, "--brief {predictable}") == """
    == Boards ==

    office, ann, bob
      todo:
      doing: a d
      done: b c
      unsorted:
      Lost moves:
        c: ann's move to doing at 1s lost to bob's move to done at 1.001s
        b: ann's move to doing at 1s lost to bob's move to done at 1.001s

    """
}

test "a drag survives a crash, falls back together and is dragged out again" {
  script = """
    devices office ann
    office: add column todo
    office: add column review
    office: add column old
    office: add cards a b c to todo
    office: add card z to old
    sync
    ann: offline
    ann: drag cards c a to review
    ann: crash
    office: delete column review
    office: shorten
    ann: restart
    ann: online
    sync
    show
    office: delete column old
    office: drag fallen review to todo at top
    sync
    """

  expect output_of(script, "--brief --loss 50") == """
    == Boards ==

    office, ann
      todo: b
      old: z
      unsorted: c a
      Lost moves: none

    == Boards ==

    office, ann
      todo: c a b
      unsorted: z
      Lost moves: none

    """
}

test "a card that's put in a range meanwhile isn't taken along" {
  script = """
    devices office ann
    office: add column todo
    office: add card p to todo
    office: add card a to todo
    office: add card b to todo
    office: add card c to todo
    office: add card q to todo
    sync
    ann: offline
    office: add card x to todo after a
    office: shorten
    ann: drag range a c to todo at top
    ann: online
    sync
    """

  expect output_of(script, "--brief") == """
    == Boards ==

    office, ann
      todo: a b c p x q
      unsorted:
      Lost moves: none

    """
}

fn refusal_of(line: Str) -> Text {
  script = """
    devices ann
    ann: add column todo
    ann: add cards alpha beta gamma to todo
    ann: add card delta to unsorted
    ann: {line}
    """

  ran = run_tool("run - --brief", input: script)
  expect ran.exit_code == 1 and ran.stdout == ""
  ran.stderr.strip_prefix("cards: line 5: ann: ")?.trim() else ran.stderr
}

test "a refused drag is reported with its line, and the card or column at fault" {
  expect refusal_of("drag range alpha gamma to todo after beta")
    == "the cards can't go after beta, which is one of them"
  expect refusal_of("add cards one two one to todo") == "one is listed twice"
  expect refusal_of("drag cards to todo") == "the list has no cards"
  expect refusal_of("drag range alpha delta to todo")
    == "alpha and delta are in different columns on this screen"
  expect refusal_of("drag range gamma alpha to todo") == "gamma is below alpha on this screen"
  expect refusal_of("drag fallen review to todo") == "no card on this screen has fallen from review"
}

test "--drags is from 0 to 100, and without it a seed makes the day that it always has" {
  start = """
    == At 158s: 1,008 packets sent, 202 lost, 7 crashes ==

    office, device1, device2
      COLUMN    CARD   KEY  LENGTH
      todo
      doing     card8  v1        2
                card7  w1        2
      done
      column2   card6  z2        2
                card2  zg1       3
                card4  zn2       3
                card5  zr0       3
      unsorted
      Keys: longest 3, mean 2.5, shortened 1 time
    """

  day = "random --seed 7 --cards 3 --steps 300 --max-key 4"
  plain = run_tool(day)
  expect plain.stdout.starts_with(start) and run_tool("{day} --drags 0") == plain

  dragged = run_tool("{day} --drags 100")
  expect dragged.exit_code == 0 and dragged != plain
  expect run_tool("{day} --drags 101") == CommandResult {
    exit_code: 2,
    stderr: "cards: --drags: must be from 0 to 100 (see --help)\n",
  }
}

// Ann and Bob go offline with the cards a, b and c in todo.
const parting: Text = """
  {synced_team(["todo", "doing", "done"], "a b c")}
  ann: offline
  bob: offline
  """

// They both move a, and come back. Her move loses to his.
const ann_loses_a: Text = """
  {parting}
  ann: move a to doing
  bob: move a to done
  ann: online
  bob: online
  wait 10s
  """

test "a clearing empties every device's list" {
  script = """
    {ann_loses_a}
    show
    ann: clear lost moves
    sync
    """

  expect output_of(script, "--brief {predictable}") == """
    == Boards ==

    office, ann, bob
      todo: b c
      doing:
      done: a
      unsorted:
      Lost moves:
        a: ann's move to doing at 1s lost to bob's move to done at 1.001s

    == Boards ==

    office, ann, bob
      todo: b c
      doing:
      done: a
      unsorted:
      Lost moves: none

    """
}

test "a clearing that's made offline survives a crash, and spreads later" {
  script = """
    {ann_loses_a}
    bob: offline
    bob: clear lost moves
    bob: crash
    bob: restart
    wait 5s
    show
    office: shorten
    bob: online
    sync
    """

  expect output_of(script, "--brief {predictable}") == """
    == Boards ==

    office, ann
      todo: b c
      doing:
      done: a
      unsorted:
      Lost moves:
        a: ann's move to doing at 1s lost to bob's move to done at 1.001s

    bob (offline)
      todo: b c
      doing:
      done: a
      unsorted:
      Lost moves: none

    == Boards ==

    office, ann, bob
      todo: b c
      doing:
      done: a
      unsorted:
      Lost moves: none

    """
}

test "a clearing takes 1 ms, and a card's later losses are listed" {
  script = """
    {ann_loses_a}
    office: clear lost moves
    wait 10s
    ann: offline
    bob: offline
    bob: move a to doing
    ann: move a to todo at top
    ann: online
    bob: online
    sync
    """

  expect output_of(script, "--brief {predictable}") == """
    == Boards ==

    office, ann, bob
      todo: a b c
      doing:
      done:
      unsorted:
      Lost moves:
        a: bob's move to doing at 21.003s lost to ann's move to todo at 21.004s

    """
}

test "two devices clear a drag's losses at once" {
  script = """
    {parting}
    ann: drag cards c b a to doing
    bob: move c to done
    bob: delete card a
    ann: online
    bob: online
    sync
    show
    ann: offline
    bob: offline
    ann: clear lost moves
    bob: clear lost moves
    ann: online
    bob: online
    sync
    """

  expect output_of(script, "--brief {predictable}") == """
    == Boards ==

    office, ann, bob
      todo:
      doing: b
      done: c
      unsorted:
      Lost moves:
        c: ann's move to doing at 1s lost to bob's move to done at 1.001s
        a: ann's move to doing at 1s lost to bob's deletion at 1.002s

    == Boards ==

    office, ann, bob
      todo:
      doing: b
      done: c
      unsorted:
      Lost moves: none

    """
}

test "a device that was down gets a clearing from one that didn't make it" {
  script = """
    {ann_loses_a}
    sync
    office: crash
    ann: clear lost moves
    sync
    ann: crash
    office: restart
    sync
    """

  expect output_of(script, "--brief --loss 60 --max-delay 3s") == """
    == Boards ==

    office, bob
      todo: b c
      doing:
      done: a
      unsorted:
      Lost moves: none

    ann
      Crashed

    """
}

test "a move from before a clearing doesn't vanish if no screen had listed it" {
  script = """
    {parting}
    ann: move a to doing
    bob: move a to done
    office: clear lost moves
    ann: clear lost moves
    bob: clear lost moves
    ann: online
    bob: online
    sync
    """

  expect output_of(script, "--brief {predictable}") == """
    == Boards ==

    office, ann, bob
      todo: b c
      doing:
      done: a
      unsorted:
      Lost moves:
        a: ann's move to doing at 1s lost to bob's move to done at 1.001s

    """
}

test "an empty list can be cleared, but not on a crashed device" {
  clear = "ann: clear lost moves\n"
  stdout = "== Boards ==\n\nann\n  unsorted:\n  Lost moves: none\n"
  expect run_tool("run - --brief", input: "devices ann\n{clear}{clear}")
    == CommandResult { exit_code: 0, stdout }
  expect run_tool("run -", input: "devices office ann\nann: crash\n{clear}")
    == CommandResult { exit_code: 1, stderr: "cards: line 3: ann: the device has crashed\n" }
}

const two_cards: Text = synced_team(["todo", "done"], "a b")

test "a move that lost to another says who deleted its card, and when" {
  script = """
    {two_cards}
    ann: offline
    bob: add card notes to todo
    ann: add card notes to done
    ann: delete card notes
    ann: online
    sync
    """

  expect output_of(script, "--brief {predictable}") == """
    == Boards ==

    office, ann, bob
      todo: a b
      done:
      unsorted:
      Lost moves:
        notes: bob's move to todo at 1s lost to ann's move to done at 1.001s (card deleted by ann at 1.002s)

    """
}

test "a lost move only names a deletion once its screen has heard of it" {
  script = """
    {two_cards}
    ann: offline
    ann: move a to done
    bob: move a to todo
    ann: online
    wait 10s
    ann: offline
    office: delete card a
    wait 5s
    show
    ann: online
    sync
    """

  expect output_of(script, "--brief {predictable}") == """
    == Boards ==

    office, bob
      todo: b
      done:
      unsorted:
      Lost moves:
        a: ann's move to done at 1s lost to bob's move to todo at 1.001s (card deleted by office at 11.002s)

    ann (offline)
      todo: b a
      done:
      unsorted:
      Lost moves:
        a: ann's move to done at 1s lost to bob's move to todo at 1.001s

    == Boards ==

    office, ann, bob
      todo: b
      done:
      unsorted:
      Lost moves:
        a: ann's move to done at 1s lost to bob's move to todo at 1.001s (card deleted by office at 11.002s)

    """
}

test "a deletion from before both moves is named, but only once on a line" {
  script = """
    {two_cards}
    ann: offline
    bob: offline
    office: delete card a
    ann: move a to done
    bob: move a to todo
    ann: online
    bob: online
    sync
    """

  expect output_of(script, "--brief {predictable}") == """
    == Boards ==

    office, ann, bob
      todo: b
      done:
      unsorted:
      Lost moves:
        a: ann's move to done at 1.001s lost to bob's move to todo at 1.002s (card deleted by office at 1s)
        a: bob's move to todo at 1.002s lost to office's deletion at 1s

    """
}

test "of two deletions the first is named, even if it arrives last" {
  script = """
    {two_cards}
    office: offline
    ann: offline
    ann: move a to done
    bob: move a to todo
    office: delete card a
    bob: delete card a
    ann: online
    wait 10s
    show
    office: online
    sync
    """

  expect output_of(script, "--brief {predictable}") == """
    == Boards ==

    office (offline)
      todo: b
      done:
      unsorted:
      Lost moves: none

    ann, bob
      todo: b
      done:
      unsorted:
      Lost moves:
        a: ann's move to done at 1s lost to bob's move to todo at 1.001s (card deleted by bob at 1.003s)

    == Boards ==

    office, ann, bob
      todo: b
      done:
      unsorted:
      Lost moves:
        a: ann's move to done at 1s lost to bob's move to todo at 1.001s (card deleted by office at 1.002s)

    """
}

test "a drag's deleted card is told from its fallen one, and a deletion undoes no clearing" {
  script = """
    {two_cards}
    ann: offline
    ann: drag cards b a to done
    bob: drag cards a b to todo
    bob: delete card b
    bob: delete column todo
    ann: online
    sync
    show
    ann: clear lost moves
    office: delete card a
    sync
    """

  expect output_of(script, "--brief {predictable}") == """
    == Boards ==

    office, ann, bob
      done:
      unsorted: a
      Lost moves:
        b: ann's move to done at 1s lost to bob's move to todo at 1.001s (card deleted by bob at 1.002s)
        a: ann's move to done at 1s lost to bob's move to todo at 1.001s

    == Boards ==

    office, ann, bob
      done:
      unsorted:
      Lost moves: none

    """
}

test "the full report names a lost move's deletion too" {
  script = """
    devices office ann
    office: add card a to unsorted
    sync
    ann: offline
    ann: move a to unsorted
    office: move a to unsorted
    office: delete card a
    ann: online
    wait 10s
    """

  expect output_of(script, predictable) == """
    == At 11.003s: 25 packets sent, 0 lost, 0 crashes ==

    office, ann
      COLUMN    CARD  KEY  LENGTH
      unsorted
      Keys: none, shortened 0 times
      Lost moves:
        a: ann's move to unsorted at 1s lost to office's move to unsorted at 1.001s (card deleted by office at 1.002s)

    """
}

test "a long wait counts every packet, and keys that grew during a crash are shortened after it" {
  script = """
    devices office ann
    office: add card a to unsorted
    sync
    wait 1h
    ann: add card b to unsorted
    office: crash
    wait 1h
    show
    office: restart
    wait 1h
    """

  expect output_of(script, "--loss 0 --max-delay 0s --max-key 1") == """
    == At 7202.001s: 10,808 packets sent, 0 lost, 1 crash ==

    office
      Crashed

    ann
      COLUMN    CARD  KEY  LENGTH
      unsorted  a     n         1
                b     u1        2
      Keys: longest 2, mean 1.5, shortened 1 time
      Lost moves: none

    == At 10802.001s: 18,011 packets sent, 0 lost, 1 crash ==

    office, ann
      COLUMN    CARD  KEY  LENGTH
      unsorted  a     i         1
                b     q         1
      Keys: longest 1, mean 1.0, shortened 2 times
      Lost moves: none

    """
}
