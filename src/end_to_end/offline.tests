// Cards and columns that are added or moved offline, one at a time.
import server/scenarios
import ./tool { output_of, predictable }

with scenarios

test "late cards go through each shortening that they missed, even into a deleted column" {
  script = """
    devices office ann
    office: add column todo
    office: add column review
    office: add card a to todo
    office: add card b to todo
    sync
    ann: offline
    ann: add card c to todo after a
    ann: add card d to review
    office: delete column review
    office: shorten
    office: shorten
    ann: online
    sync
    """

  expect output_of(script, predictable) == """
    == At 3s: 12 packets sent, 0 lost, 0 crashes ==

    office, ann
      COLUMN    CARD  KEY     LENGTH
      todo      a     i            1
                c     i.i.r1       6
                b     q            1
      unsorted  d     i.i.n1       6  from deleted column review
      Keys: longest 6, mean 3.5, shortened 2 times
      Lost moves: none

    """
}

test "a card stays put when its neighbor moves, and two devices' cards may interleave" {
  script = """
    devices office ann bob
    office: add column todo
    office: add column done
    office: add card a to todo
    office: add card b to todo
    office: add card c to todo
    sync
    ann: offline
    bob: offline
    ann: add card x to todo after a
    office: move a to todo at bottom
    ann: add card a1 to done
    ann: add card a2 to done
    bob: add card b1 to done
    bob: add card b2 to done
    ann: online
    bob: online
    sync
    """

  expect output_of(script, "--brief {predictable}") == """
    == Boards ==

    office, ann, bob
      todo: x b c a
      done: a1 b1 a2 b2
      unsorted:
      Lost moves: none

    """
}

test "a column that two devices add is one, and their moves to it still compete" {
  script = """
    devices office ann bob
    office: add card a to unsorted
    sync
    ann: offline
    bob: offline
    bob: add column done
    ann: add column todo
    ann: add column done
    ann: move a to done
    bob: move a to done
    show
    ann: online
    bob: online
    sync
    """

  expect output_of(script, "--brief {predictable}") == """
    == Boards ==

    office
      unsorted: a
      Lost moves: none

    ann (offline)
      todo:
      done: a
      unsorted:
      Lost moves: none

    bob (offline)
      done: a
      unsorted:
      Lost moves: none

    == Boards ==

    office, ann, bob
      done: a
      todo:
      unsorted:
      Lost moves:
        a: ann's move to done at 1.003s lost to bob's move to done at 1.004s

    """
}
