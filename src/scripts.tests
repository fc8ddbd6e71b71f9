import ./helpers { add, drag, move }

test "every kind of line is read" {
  script = parse("""
    # The first device is the designated one.
    devices office ann

    ann: add column todo  # a comment
    ann: add card a#1 to todo
    ann: add card b to todo at top
    ann: move b to todo after a#1
    ann: move b to todo at bottom
    ann: delete card b
    ann: delete column todo
    office: shorten
    office: crash
    wait 1.5s
    sync
    show
    ann: clear lost moves
    """)

  expect script.devices == ["office", "ann"]
  expect script.steps == [
    (4, :act(1, :add_column("todo"))),
    (5, :act(1, add("a#1", "todo"))),
    (6, :act(1, add("b", "todo", :top))),
    (7, :act(1, move("b", "todo", :after("a#1")))),
    (8, :act(1, move("b", "todo"))),
    (9, :act(1, :delete_card("b"))),
    (10, :act(1, :delete_column("todo"))),
    (11, :act(0, :shorten)),
    (12, :trigger(0, :crash)),
    (13, :wait(1.5s)),
    (14, :sync),
    (15, :show),
    (16, :act(1, :clear_lost_moves)),
  ]
}

fn action_in(line: Str) -> Action { parse_action(line.words().list()) }

test action_in {
  "add cards a b to todo"                => drag(:new_cards(["a", "b"]), "todo")
  "drag cards b a to done at top"        => drag(:cards(["b", "a"]), "done", :top)
  "drag range a c to done after d"       => drag(:range("a", "c"), "done", :after("d"))
  "drag fallen review to done at bottom" => drag(:fallen("review"), "done")
  "drag cards to done"                   => drag(:cards([]), "done")
  "add cards at top to to after to"      => drag(:new_cards(["at", "top"]), "to", :after("to"))
  "drag range to to to to"               => drag(:range("to", "to"), "to")
  "drag fallen to to done"               => drag(:fallen("to"), "done")
}

table LineEnd | text: Str {
  lf          | "\n"
  cr_lf       | "\r\n"
  cr          | "\r"
}

test "each line is one step with its own number, however the lines end" (
  lines: List<(LineEnd, Bool)>,
) {
  var text = "devices ann"
  for at, (end_before, has_comment) in lines {
    text.add("{end_before.text}ann: add column c{at}")
    if has_comment { text.add(" # a comment") }
  }

  script = parse(text)
  expect script.devices == ["ann"]
  expect script.steps.size == lines.size
  for at, (line, step) in script.steps {
    expect line == at + 2 and step == :act(0, :add_column("c{at}"))
  }
}

fn mistake_in(text: Str) -> Text {
  _ = parse(text) catch mistake { return "{mistake.line}: {mistake.message}" }
  "none"
}

test "a script needs its devices first" {
  expect mistake_in(each("", "sync", "devices")) == "1: {expected_devices}"
}

test mistake_in {
  "devices ann ann"                        => "1: ann is listed twice"
  "devices ann\nbob: crash"                => "2: there's no device bob"
  "devices ann\nwait -1s"                  => "2: expected a time to wait, such as 500ms or 2s"
  "devices ann\nann crash"                 => "2: expected wait, sync, show, or a device's name and a colon"
  "devices ann\nann: move a to b after"    => "2: expected at top, at bottom or after CARD"
  "devices ann\nann: add column \u{1b}[2J" => "2: the line has a control character"
}

test "an unknown action is met with a list of the known ones" {
  line = each("", "dance", "clear", "clear everything", "clear lost", "clear lost moves now")
  expect mistake_in("devices ann\nann: {line}")
    == "2: expected add column NAME, add card NAME to COLUMN, move CARD to COLUMN, "
      + "add cards NAMES to COLUMN, drag cards CARDS to COLUMN, drag range FIRST LAST to COLUMN, "
      + "drag fallen COLUMN to COLUMN, delete column NAME, delete card NAME, "
      + "shorten, clear lost moves, offline, online, crash or restart"
}

test "a drag that can't be read is met with a list of the drags" {
  line = each("drag", "add cards a b", "drag cards a to", "drag range a to b", "drag fallen to b")
  expect mistake_in("devices ann\nann: {line}") == "2: {expected_drag}"
}
