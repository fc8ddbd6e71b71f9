// How a lost move's line names its card's deletion.
import server/scenarios
import ./tool { output_of, predictable, synced_team }

with scenarios

const two_cards: Text = synced_team(["todo", "done"], "a b")

test "a move that lost to another says who deleted its card, and when" {
  script = """
    {two_cards}
    ann: offline
    bob: add card notes to todo
    ann: add card notes to done
    ann: delete card notes
    ann: online
    sync
    """

  expect output_of(script, "--brief {predictable}") == """
    == Boards ==

    office, ann, bob
      todo: a b
      done:
      unsorted:
      Lost moves:
        notes: bob's move to todo at 1s lost to ann's move to done at 1.001s (card deleted by ann at 1.002s)

    """
}

test "a lost move only names a deletion once its screen has heard of it" {
  script = """
    {two_cards}
    ann: offline
    ann: move a to done
    bob: move a to todo
    ann: online
    wait 10s
    ann: offline
    office: delete card a
    wait 5s
    show
    ann: online
    sync
    """

  expect output_of(script, "--brief {predictable}") == """
    == Boards ==

    office, bob
      todo: b
      done:
      unsorted:
      Lost moves:
        a: ann's move to done at 1s lost to bob's move to todo at 1.001s (card deleted by office at 11.002s)

    ann (offline)
      todo: b a
      done:
      unsorted:
      Lost moves:
        a: ann's move to done at 1s lost to bob's move to todo at 1.001s

    == Boards ==

    office, ann, bob
      todo: b
      done:
      unsorted:
      Lost moves:
        a: ann's move to done at 1s lost to bob's move to todo at 1.001s (card deleted by office at 11.002s)

    """
}

test "a deletion from before both moves is named, but only once on a line" {
  script = """
    {two_cards}
    ann: offline
    bob: offline
    office: delete card a
    ann: move a to done
    bob: move a to todo
    ann: online
    bob: online
    sync
    """

  expect output_of(script, "--brief {predictable}") == """
    == Boards ==

    office, ann, bob
      todo: b
      done:
      unsorted:
      Lost moves:
        a: ann's move to done at 1.001s lost to bob's move to todo at 1.002s (card deleted by office at 1s)
        a: bob's move to todo at 1.002s lost to office's deletion at 1s

    """
}

test "of two deletions the first is named, even if it arrives last" {
  script = """
    {two_cards}
    office: offline
    ann: offline
    ann: move a to done
    bob: move a to todo
    office: delete card a
    bob: delete card a
    ann: online
    wait 10s
    show
    office: online
    sync
    """

  expect output_of(script, "--brief {predictable}") == """
    == Boards ==

    office (offline)
      todo: b
      done:
      unsorted:
      Lost moves: none

    ann, bob
      todo: b
      done:
      unsorted:
      Lost moves:
        a: ann's move to done at 1s lost to bob's move to todo at 1.001s (card deleted by bob at 1.003s)

    == Boards ==

    office, ann, bob
      todo: b
      done:
      unsorted:
      Lost moves:
        a: ann's move to done at 1s lost to bob's move to todo at 1.001s (card deleted by office at 1.002s)

    """
}

test "a drag's deleted card is told from its fallen one, and a deletion undoes no clearing" {
  script = """
    {two_cards}
    ann: offline
    ann: drag cards b a to done
    bob: drag cards a b to todo
    bob: delete card b
    bob: delete column todo
    ann: online
    sync
    show
    ann: clear lost moves
    office: delete card a
    sync
    """

  expect output_of(script, "--brief {predictable}") == """
    == Boards ==

    office, ann, bob
      done:
      unsorted: a
      Lost moves:
        b: ann's move to done at 1s lost to bob's move to todo at 1.001s (card deleted by bob at 1.002s)
        a: ann's move to done at 1s lost to bob's move to todo at 1.001s

    == Boards ==

    office, ann, bob
      done:
      unsorted:
      Lost moves: none

    """
}

test "the full report names a lost move's deletion too" {
  script = """
    devices office ann
    office: add card a to unsorted
    sync
    ann: offline
    ann: move a to unsorted
    office: move a to unsorted
    office: delete card a
    ann: online
    wait 10s
    """

  expect output_of(script, predictable) == """
    == At 11.003s: 25 packets sent, 0 lost, 0 crashes ==

    office, ann
      COLUMN    CARD  KEY  LENGTH
      unsorted
      Keys: none, shortened 0 times
      Lost moves:
        a: ann's move to unsorted at 1s lost to office's move to unsorted at 1.001s (card deleted by office at 1.002s)

    """
}
