// The command that drives the simulation. Only this module reads or prints.
import cli
import io
import system
import ./network { Conditions, Delay, LossPercent }
import ./report { Detail, report }
import ./scripts { Mistake }
import ./simulation { Settings }
import ./workday { Workday }

type KeySize = Int where it >= 1, "must be at least 1"

// Simulates devices that share a task board, and prints each one's board, its key lengths and the
// moves that lost to competing ones.
data Options {
  seed: Int = 1,             // the same seed gives the same run
  loss: LossPercent = 20,    // how many packets in a hundred are lost
  max_delay: Delay = 500ms,  // the longest that a packet takes
  max_key: KeySize = 8,      // keys are shortened when one is longer than this
  brief: Bool,               // print each column on one line, without keys
  command: Command,
}

type Command =
  | run(script: cli.FileOrDash)  // follow a script, or standard input for -
  | random(Workday)              // make up a day of moves, outages and crashes

Options is cli.Cli {
  loss as "--loss PERCENT", max_key as "--max-key LENGTH", command as "COMMAND"
}

fn Options.settings(self) -> Settings {
  conditions = Conditions { loss: @loss, max_delay: @max_delay }
  Settings { seed: @seed, conditions, max_key_size: @max_key }
}

fn Options.detail(self) -> Detail {
  if @brief { :brief } else { :full }
}

fn run_script(file: cli.FileOrDash, settings: Settings, detail: Detail) -> u8 {
  bytes = io.reader_or_stdin(file.path()).read_all() catch e { return complain(2, "{e}") }
  text = bytes.utf8() else return complain(2, "the script isn't UTF-8")
  script = scripts.parse(text) catch mistake { return complain_of(mistake) }
  script.run(settings, detail, shown => print(shown)) catch mistake { return complain_of(mistake) }
  0
}

fn print(text: Str) {
  for line in text.lines() { Console.print(line) }
}

fn complain_of(mistake: Mistake) -> u8 { complain(1, "line {mistake.line}: {mistake.message}") }

fn complain(exit_code: u8, message: Str) -> u8 {
  io.report(exit_code, "cards: {system.unquoted_line(message)}")
}

fn main() -> u8 {
  options = cli.read<Options>("cards") catch e { return cli.report(e) }
  match options.command {
    :run(file) => run_script(file, options.settings(), options.detail())
    :random(day) => {
      print(report(day.run(options.settings()), options.detail()))
      0
    }
  }
}
