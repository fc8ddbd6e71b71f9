// Adding and moving several cards at once.
import server/scenarios
import ./tool { output_of, predictable, run_tool }

with scenarios

test "lists and ranges land in order at their spots" {
  script = """
    devices ann
    ann: add column todo
    ann: add column done
    ann: add cards a b c d e to todo
    ann: add cards x y to done
    show
    ann: drag cards d x a to done after y
    ann: add cards q p to todo at top
    ann: drag range p c to todo at bottom
    """

  expect output_of(script, "--brief") == """
    == Boards ==

    ann
      todo: a b c d e
      done: x y
      unsorted:
      Lost moves: none

    == Boards ==

    ann
      todo: q e p b c
      done: y d x a
      unsorted:
      Lost moves: none

    """
}

test "lists that are added offline in one gap don't interleave, however keys are shortened" {
  script = """
    devices office ann bob
    office: add column todo
    office: add column left
    office: add column right
    office: add card first to todo
    office: add card last to todo
    sync
    ann: offline
    bob: offline
    ann: add cards a1 a2 a3 to todo after first
    bob: add cards b1 b2 b3 to todo after first
    office: shorten
    office: add card x to todo after first
    office: shorten
    ann: online
    bob: online
    sync
    # Each range has just its own three cards, whichever came first.
    office: drag range a1 a3 to left
    office: drag range b1 b3 to right
    sync
    """

  expect output_of(script, "--brief") == """
    == Boards ==

    office, ann, bob
      todo: first x last
      left: a1 a2 a3
      right: b1 b2 b3
      unsorted:
      Lost moves: none

    """
}

test "a card that's moved later or deleted leaves a drag, and the rest keep their order" {
  script = """
    devices office ann bob
    office: add column todo
    office: add column doing
    office: add column done
    office: add card a to todo
    office: add card b to todo
    office: add card c to todo
    office: add card d to todo
    office: add card e to todo
    sync
    bob: offline
    ann: drag cards e d c b a to doing
    wait 10s
    office: move d to done
    bob: move c to todo at top
    bob: delete card b
    bob: online
    sync
    """

  expect output_of(script, "--brief {predictable}") == """
    == Boards ==

    office, ann, bob
      todo: c
      doing: e a
      done: d
      unsorted:
      Lost moves:
        c: ann's move to doing at 1s lost to bob's move to todo at 11.002s
        b: ann's move to doing at 1s lost to bob's deletion at 11.003s

    """
}

test "two drags compete card by card" {
  script = """
    devices office ann bob
    office: add column todo
    office: add column doing
    office: add column done
    office: add card a to todo
    office: add card b to todo
    office: add card c to todo
    office: add card d to todo
    sync
    ann: offline
    bob: offline
    ann: drag cards c a b d to doing
    bob: drag range b c to done
    ann: online
    bob: online
    sync
    """

  expect output_of(script, "--brief {predictable}") == """
    == Boards ==

    office, ann, bob
      todo:
      doing: a d
      done: b c
      unsorted:
      Lost moves:
        c: ann's move to doing at 1s lost to bob's move to done at 1.001s
        b: ann's move to doing at 1s lost to bob's move to done at 1.001s

    """
}

test "a drag survives a crash, falls back together and is dragged out again" {
  script = """
    devices office ann
    office: add column todo
    office: add column review
    office: add column old
    office: add cards a b c to todo
    office: add card z to old
    sync
    ann: offline
    ann: drag cards c a to review
    ann: crash
    office: delete column review
    office: shorten
    ann: restart
    ann: online
    sync
    show
    office: delete column old
    office: drag fallen review to todo at top
    sync
    """

  expect output_of(script, "--brief --loss 50") == """
    == Boards ==

    office, ann
      todo: b
      old: z
      unsorted: c a
      Lost moves: none

    == Boards ==

    office, ann
      todo: c a b
      unsorted: z
      Lost moves: none

    """
}

test "a card that's put in a range meanwhile isn't taken along" {
  script = """
    devices office ann
    office: add column todo
    office: add card p to todo
    office: add card a to todo
    office: add card b to todo
    office: add card c to todo
    office: add card q to todo
    sync
    ann: offline
    office: add card x to todo after a
    office: shorten
    ann: drag range a c to todo at top
    ann: online
    sync
    """

  expect output_of(script, "--brief") == """
    == Boards ==

    office, ann
      todo: a b c p x q
      unsorted:
      Lost moves: none

    """
}

fn refusal_of(line: Str) -> Text {
  script = """
    devices ann
    ann: add column todo
    ann: add cards alpha beta gamma to todo
    ann: add card delta to unsorted
    ann: {line}
    """

  ran = run_tool("run - --brief", input: script)
  expect ran.exit_code == 1 and ran.stdout == ""
  ran.stderr.strip_prefix("cards: line 5: ann: ")?.trim() else ran.stderr
}

test "a refused drag is reported with its line, and the card or column at fault" {
  expect refusal_of("drag range alpha gamma to todo after beta")
    == "the cards can't go after beta, which is one of them"
  expect refusal_of("add cards one two one to todo") == "one is listed twice"
  expect refusal_of("drag cards to todo") == "the list has no cards"
  expect refusal_of("drag range alpha delta to todo")
    == "alpha and delta are in different columns on this screen"
  expect refusal_of("drag range gamma alpha to todo") == "gamma is below alpha on this screen"
  expect refusal_of("drag fallen review to todo") == "no card on this screen has fallen from review"
}
