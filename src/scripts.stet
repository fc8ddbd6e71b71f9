// Reads and runs a script of what people do and what happens to their devices.
import time
import ./actions { Action, Drag, Drop, Refusal }
import ./drops { Spot }
import ./report { Detail, report }
import ./selections { Selection }
import ./simulation { Event, IsDown, Settings, Simulation }

pub type Step =
  | act(device: Size, Action)
  | trigger(device: Size, Event)
  | wait(Duration)
  | sync
  | show

pub data Script { devices: List<Text>, steps: List<(Size, Step)> }  // with their line numbers

pub data Mistake { line: Size, message: Text }

type Problem { message: Text }

// Fails with the first Mistake.
pub fn parse(text: Str) -> Script {
  var script = Script { devices: [], steps: [] }

  // `lines` doesn't end a line at a CR alone, and `words` would take that for a space.
  with_line_feeds = text.replace("\r\n", "\n").replace("\r", "\n")
  for index, line in with_line_feeds.lines() {
    words = words_before_comment(line)
    if words.is_empty() { continue }
    script.add_line(index + 1, words) catch problem {
      fail Mistake { line: index + 1, message: problem.message }
    }
  }

  if script.devices.is_empty() { fail Mistake { line: 1, message: expected_devices } }
  script
}

const expected_devices: Str = "a script starts with its devices, as in: devices office ann bob"

fn words_before_comment(line: Str) -> List<Str> {
  var words = line.words().list()
  if words.find_where(word => word.starts_with("#")) is some(comment) { words.truncate(comment) }
  words
}

fn Script.add_line(edit self, line: Size, words: [Str]) {
  if words.any(word => word.char_list().any(char => char.is_unsafe_to_print())) {
    fail Problem { message: "the line has a control character" }
  }

  if not @devices.is_empty() {
    @steps.push((line, parse_step(words, @devices)))
    return
  }

  ["devices", _, ..] = words else fail Problem { message: expected_devices }
  for name in words[1..] {
    if @devices.has(name) { fail Problem { message: "{name} is listed twice" } }
    @devices.push(name)
  }
}

fn parse_step(words: [Str], devices: [Text]) -> Step {
  if words[0].strip_suffix(":") is some(name) {
    device = devices.find(name) else fail Problem { message: "there's no device {name}" }
    if words is [_, word] and Event.from_name(word) is some(event) {
      return :trigger(device, event)
    }

    return :act(device, parse_action(words[1..]))
  }

  match words {
    ["sync"] => :sync
    ["show"] => :show
    ["wait", length] if time.parse_duration(length) is some(time_to_wait) and time_to_wait >= 0s =>
      :wait(time_to_wait)
    ["wait", ..] => fail Problem { message: "expected a time to wait, such as 500ms or 2s" }
    else => fail Problem { message: "expected wait, sync, show, or a device's name and a colon" }
  }
}

fn parse_action(words: [Str]) -> Action {
  match words {
    ["add", "column", name] => :add_column(name)
    ["delete", "column", name] => :delete_column(name)
    ["add", "card", card, "to", column, ..] =>
      :add_card(Drop { card, column, spot: parse_spot(words[5..]) })
    ["move", card, "to", column, ..] =>
      :move_card(Drop { card, column, spot: parse_spot(words[4..]) })
    ["add", "cards", ..] | ["drag", ..] => :drag(parse_drag(words))
    ["delete", "card", name] => :delete_card(name)
    ["shorten"] => :shorten
    ["clear", "lost", "moves"] => :clear_lost_moves
    else => fail Problem { message: expected_action }
  }
}

const expected_action: Str = "expected add column NAME, add card NAME to COLUMN, "
  + "move CARD to COLUMN, add cards NAMES to COLUMN, drag cards CARDS to COLUMN, "
  + "drag range FIRST LAST to COLUMN, drag fallen COLUMN to COLUMN, delete column NAME, "
  + "delete card NAME, shorten, clear lost moves, offline, online, crash or restart"

fn parse_drag(words: [Str]) -> Drag {
  match words {
    ["add", "cards", ..] if words.find("to") is some(end) =>
      drag_to(:new_cards(copy_names(words[2..end])), words[end..])
    ["drag", "cards", ..] if words.find("to") is some(end) =>
      drag_to(:cards(copy_names(words[2..end])), words[end..])
    ["drag", "range", first, last, ..] => drag_to(:range(first, last), words[4..])
    ["drag", "fallen", column, ..] => drag_to(:fallen(column), words[3..])
    else => fail Problem { message: expected_drag }
  }
}

const expected_drag: Str = "expected add cards NAMES to COLUMN, drag cards CARDS to COLUMN, "
  + "drag range FIRST LAST to COLUMN or drag fallen COLUMN to COLUMN"

fn copy_names(words: [Str]) -> List<Text> { words.map(word => copy word) }

fn drag_to(take selection: Selection, words: [Str]) -> Drag {
  ["to", column, ..] = words else fail Problem { message: expected_drag }
  Drag { selection, column, spot: parse_spot(words[2..]) }
}

fn parse_spot(words: [Str]) -> Spot {
  match words {
    [] | ["at", "bottom"] => :bottom
    ["at", "top"] => :top
    ["after", card] => :after(card)
    else => fail Problem { message: "expected at top, at bottom or after CARD" }
  }
}

// Passes `show` a report for each show step, and one at the end. Fails with a Mistake at the first
// action that its device can't take.
pub fn Script.run<E>(self, settings: Settings, detail: Detail, show: fn(Str) fails E) {
  var simulation = Simulation(@devices, settings)
  for (line, step) in @steps {
    match step {
      :act(device, action) => simulation.act(device, action) catch failure {
        reason: Text = match failure {
          Refusal(refusal) => refusal.message()
          IsDown(_) => "the device has crashed"
        }

        fail Mistake { line, message: "{@devices[device]}: {reason}" }
      }
      :trigger(device, event) => simulation.trigger(device, event)
      :wait(length) => simulation.wait(length)
      :sync => simulation.sync()
      :show => show(report(simulation, detail) + "\n")
    }
  }

  show(report(simulation, detail))
}
