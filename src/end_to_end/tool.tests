// Runs the real main on a simulated machine, for main.tests and the tests in this folder.
import server/scenarios { CommandResult, run_command }
import ../main

const train: [u8] = embed "../../examples/train.txt"

// The machine is a new one each time, and has the file train.txt.
pub fn run_tool(arguments: Str, input: Str = "") -> CommandResult {
  var ran = CommandResult {}
  scenarios.run(main.main, autostart: false, files: [("train.txt", train.utf8_lossy())], () => {
    ran = run_command(arguments, input)
  })

  ran
}

// Returns what a script prints. It has to run to its end without complaint.
pub fn output_of(script: Str, options: Str) -> Text {
  ran = run_tool("run - {options}", input: script)
  expect ran.exit_code == 0 and ran.stderr == ""
  ran.stdout
}

// Options that leave nothing to the seed, so that a test can work out what's printed. A packet
// arrives at once, which fixes who has seen what and when `sync` ends, and only a script's own
// `shorten` changes keys.
pub const predictable: Str = "--loss 0 --max-delay 0s --max-key 1000"

// Returns the start of a script, after which the office, Ann and Bob all show these columns, with
// these cards in todo.
pub fn synced_team(columns: [Str], cards: Str) -> Text {
  """
    devices office ann bob
    {columns.map(column => "office: add column {column}").join("\n")}
    office: add cards {cards} to todo
    sync
    """
}
