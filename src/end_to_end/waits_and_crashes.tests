// Long waits and crashes. test/waits.sh has what a wait may cost.
import server/scenarios
import ./tool { output_of, predictable }

with scenarios

test "a long wait counts every packet, and keys that grew during a crash are shortened after it" {
  script = """
    devices office ann
    office: add card a to unsorted
    sync
    wait 1h
    ann: add card b to unsorted
    office: crash
    wait 1h
    show
    office: restart
    wait 1h
    """

  expect output_of(script, "--loss 0 --max-delay 0s --max-key 1") == """
    == At 7202.001s: 10,808 packets sent, 0 lost, 1 crash ==

    office
      Crashed

    ann
      COLUMN    CARD  KEY  LENGTH
      unsorted  a     n         1
                b     u1        2
      Keys: longest 2, mean 1.5, shortened 1 time
      Lost moves: none

    == At 10802.001s: 18,011 packets sent, 0 lost, 1 crash ==

    office, ann
      COLUMN    CARD  KEY  LENGTH
      unsorted  a     i         1
                b     q         1
      Keys: longest 1, mean 1.0, shortened 2 times
      Lost moves: none

    """
}

test "a restart loses what was just heard but not what was done, until the device asks again" {
  script = """
    devices office ann
    ann: add card mine to unsorted
    office: add card theirs to unsorted
    show
    ann: offline
    ann: restart
    show
    ann: online
    sync
    """

  expect output_of(script, "--brief {predictable}") == """
    == Boards ==

    office, ann
      unsorted: mine theirs
      Lost moves: none

    == Boards ==

    office
      unsorted: mine theirs
      Lost moves: none

    ann (offline)
      unsorted: mine
      Lost moves: none

    == Boards ==

    office, ann
      unsorted: mine theirs
      Lost moves: none

    """
}
