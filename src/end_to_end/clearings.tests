// Clearing the lost moves.
import server/scenarios { CommandResult }
import ./tool { output_of, predictable, run_tool, synced_team }

with scenarios

// Ann and Bob go offline with the cards a, b and c in todo.
const parting: Text = """
  {synced_team(["todo", "doing", "done"], "a b c")}
  ann: offline
  bob: offline
  """

// They both move a, and come back. Her move loses to his.
const ann_loses_a: Text = """
  {parting}
  ann: move a to doing
  bob: move a to done
  ann: online
  bob: online
  wait 10s
  """

test "a clearing empties every device's list" {
  script = """
    {ann_loses_a}
    show
    ann: clear lost moves
    sync
    """

  expect output_of(script, "--brief {predictable}") == """
    == Boards ==

    office, ann, bob
      todo: b c
      doing:
      done: a
      unsorted:
      Lost moves:
        a: ann's move to doing at 1s lost to bob's move to done at 1.001s

    == Boards ==

    office, ann, bob
      todo: b c
      doing:
      done: a
      unsorted:
      Lost moves: none

    """
}

test "a clearing that's made offline survives a crash, and spreads later" {
  script = """
    {ann_loses_a}
    bob: offline
    bob: clear lost moves
    bob: crash
    bob: restart
    wait 5s
    show
    office: shorten
    bob: online
    sync
    """

  expect output_of(script, "--brief {predictable}") == """
    == Boards ==

    office, ann
      todo: b c
      doing:
      done: a
      unsorted:
      Lost moves:
        a: ann's move to doing at 1s lost to bob's move to done at 1.001s

    bob (offline)
      todo: b c
      doing:
      done: a
      unsorted:
      Lost moves: none

    == Boards ==

    office, ann, bob
      todo: b c
      doing:
      done: a
      unsorted:
      Lost moves: none

    """
}

test "a clearing takes 1 ms, and a card's later losses are listed" {
  script = """
    {ann_loses_a}
    office: clear lost moves
    wait 10s
    ann: offline
    bob: offline
    bob: move a to doing
    ann: move a to todo at top
    ann: online
    bob: online
    sync
    """

  expect output_of(script, "--brief {predictable}") == """
    == Boards ==

    office, ann, bob
      todo: a b c
      doing:
      done:
      unsorted:
      Lost moves:
        a: bob's move to doing at 21.003s lost to ann's move to todo at 21.004s

    """
}

test "two devices clear a drag's losses at once" {
  script = """
    {parting}
    ann: drag cards c b a to doing
    bob: move c to done
    bob: delete card a
    ann: online
    bob: online
    sync
    show
    ann: offline
    bob: offline
    ann: clear lost moves
    bob: clear lost moves
    ann: online
    bob: online
    sync
    """

  expect output_of(script, "--brief {predictable}") == """
    == Boards ==

    office, ann, bob
      todo:
      doing: b
      done: c
      unsorted:
      Lost moves:
        c: ann's move to doing at 1s lost to bob's move to done at 1.001s
        a: ann's move to doing at 1s lost to bob's deletion at 1.002s

    == Boards ==

    office, ann, bob
      todo:
      doing: b
      done: c
      unsorted:
      Lost moves: none

    """
}

test "a device that was down gets a clearing from one that didn't make it" {
  script = """
    {ann_loses_a}
    sync
    office: crash
    ann: clear lost moves
    sync
    ann: crash
    office: restart
    sync
    """

  expect output_of(script, "--brief --loss 60 --max-delay 3s") == """
    == Boards ==

    office, bob
      todo: b c
      doing:
      done: a
      unsorted:
      Lost moves: none

    ann
      Crashed

    """
}

test "a move from before a clearing doesn't vanish if no screen had listed it" {
  script = """
    {parting}
    ann: move a to doing
    bob: move a to done
    office: clear lost moves
    ann: clear lost moves
    bob: clear lost moves
    ann: online
    bob: online
    sync
    """

  expect output_of(script, "--brief {predictable}") == """
    == Boards ==

    office, ann, bob
      todo: b c
      doing:
      done: a
      unsorted:
      Lost moves:
        a: ann's move to doing at 1s lost to bob's move to done at 1.001s

    """
}

test "an empty list can be cleared, but not on a crashed device" {
  clear = "ann: clear lost moves\n"
  stdout = "== Boards ==\n\nann\n  unsorted:\n  Lost moves: none\n"
  expect run_tool("run - --brief", input: "devices ann\n{clear}{clear}")
    == CommandResult { exit_code: 0, stdout }
  expect run_tool("run -", input: "devices office ann\nann: crash\n{clear}")
    == CommandResult { exit_code: 1, stderr: "cards: line 3: ann: the device has crashed\n" }
}
