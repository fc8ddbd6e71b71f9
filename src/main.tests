// The command's options, messages and exit codes. The tests in end_to_end/ run it for each feature.
import server/scenarios { CommandResult }
import ./end_to_end/tool { output_of, run_tool }

with scenarios

const readme: [u8] = embed "../README.md"

test "README.md's script prints just what's shown below it" {
  text = readme.utf8_lossy()
  (_, some(below)) = text.cut_text("tmp/main run - <<'END'\n") else panic("it has a script")
  (script, some(rest)) = below.cut_text("END\n") else panic("the script ends")
  expect rest.contains("```\n{output_of(script, "")}```\n")
}

test "a show step prints the screens while they differ, and they agree at the end" {
  ran = run_tool("run train.txt")
  expect ran.exit_code == 0 and ran.stderr == ""
  expect ran.stdout.contains("\nann (offline)\n") and ran.stdout.contains("\nbob\n  Crashed\n")
  expect ran.stdout.ends_with("""

    office, ann, bob
      COLUMN    CARD    KEY   LENGTH
      todo      test    f          1
                design  k          1
                docs    k.r1       4
                ship    u          1
      done
      unsorted  build   k.n1       4  from deleted column review
      Keys: longest 4, mean 2.2, shortened 1 time
      Lost moves:
        test: ann's move to done at 4.002s lost to bob's move to todo at 4.003s

    """)
}

test "a mistake in a script is reported with its line" {
  expect run_tool("run -", input: "devices ann\nbob: crash\n")
    == CommandResult { exit_code: 1, stderr: "cards: line 2: there's no device bob\n" }
  expect run_tool("run -", input: "devices ann\n\nann: move a to unsorted\n") == CommandResult {
    exit_code: 1,
    stderr: "cards: line 3: ann: there's no card a on this screen\n",
  }

  expect run_tool("run -", input: "devices ann\nann: crash\nann: shorten\n")
    == CommandResult { exit_code: 1, stderr: "cards: line 3: ann: the device has crashed\n" }
}

test "what was shown before a mistake is still printed" {
  script = """
    devices office ann
    office: crash
    show
    ann: shorten
    show
    """

  ran = run_tool("run - --brief", input: script)
  expect ran.exit_code == 1
  expect ran.stderr == "cards: line 4: ann: only the first device shortens keys\n"
  expect ran.stdout == """
    == Boards ==

    office
      Crashed

    ann
      unsorted:
      Lost moves: none


    """
}

test "a mistake's line is counted through mixed line endings, and a name may have a #" {
  script = "devices ann\r\nann: add card a#1 to unsorted  # a comment\rshow\r\n"
    + "ann: delete card a#1\rann: add card a#1 to unsorted\n"
  ran = run_tool("run - --brief", input: script)
  expect ran.exit_code == 1
  expect ran.stderr == "cards: line 5: ann: the name a#1 has been used already\n"
  expect ran.stdout == """
    == Boards ==

    ann
      unsorted: a#1
      Lost moves: none


    """
}

test "a line may end in a carriage return, even after a comment" {
  script = "devices ann\nann: add column todo  # first\rann: add card docs to todo\n"
  ran = run_tool("run -", input: script)
  expect ran.exit_code == 0 and ran.stdout.contains("\n  todo      docs  n0        2\n")
  expect run_tool("run -", input: script.replace("\n", "\r")) == ran
}

test "a missing file or an option that's out of range exits with 2" {
  expect run_tool("run x")
    == CommandResult { exit_code: 2, stderr: "cards: \"x\": no such file or folder\n" }
  expect run_tool("{each("run train.txt", "random")} --loss 100")
    == CommandResult { exit_code: 2, stderr: "cards: --loss: must be from 0 to 99 (see --help)\n" }

  expect run_tool("run train.txt --max-key 0")
    == CommandResult { exit_code: 2, stderr: "cards: --max-key: must be at least 1 (see --help)\n" }

  expect run_tool("run train.txt --max-delay=-1s") == CommandResult {
    exit_code: 2,
    stderr: "cards: --max-delay has to be a length of time, such as 250ms, 30s or 1h30m (see --help)\n",
  }
}

test "--brief shortens every report of both commands" {
  ran = run_tool("run train.txt --brief")
  expect ran.exit_code == 0 and ran.stdout.count("== Boards ==\n") == 2
  expect ran.stdout.ends_with("""

    office, ann, bob
      todo: test design docs ship
      done:
      unsorted: build
      Lost moves:
        test: ann's move to done at 4.002s lost to bob's move to todo at 4.003s

    """)
  expect run_tool("random --brief --devices 2 --cards 5 --steps 0").stdout == """
    == Boards ==

    office, device1
      todo: card4
      doing: card1 card5
      review: card2
      done: card3
      unsorted:
      Lost moves: none

    """
}
