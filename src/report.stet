// Describes each device's board, its key lengths and its lost moves.
import unicode
import ./boards { Board }
import ./conflicts { LostMove, lost_moves }
import ./simulation { Device, Simulation }
import ./sort_keys { key_text }

// A brief report leaves out the keys, the time and the network's counts.
pub type Detail = full | brief

// Devices that have exactly the same to show are listed together.
pub fn report(simulation: Simulation, detail: Detail = :full) -> Text {
  var screens = Map<Text, List<Text>>()
  for device in simulation.devices {
    label = if device.is_online { "{device.name}" } else { "{device.name} (offline)" }
    screens.get_or_insert(screen(device, simulation.devices, detail), []).push(label)
  }

  var text: Text = match detail {
    :full => "== {progress(simulation)} ==\n"
    :brief => "== Boards ==\n"
  }

  for body, labels in screens {
    text.add("\n{labels.join(", ")}\n")
    for line in body.lines() { text.add("  {line}\n") }
  }

  text
}

fn progress(simulation: Simulation) -> Text {
  network = simulation.network
  "At {simulation.now}: {network.sent.with_noun("packet", "packets")} sent, "
    + "{network.lost} lost, {simulation.crashes.with_noun("crash", "crashes")}"
}

fn screen(device: Device, devices: [Device], detail: Detail) -> Text {
  node = device.node() else return "Crashed\n"
  var text = match detail {
    :full => card_table(node.replica.board) + key_lengths(node.replica.board)
    :brief => column_lines(node.replica.board)
  }

  lost = lost_moves(node.replica.journal)
  text.add(if lost.is_empty() { "Lost moves: none\n" } else { "Lost moves:\n" })
  for each in lost { text.add("  {describe_loss(each, devices)}\n") }
  text
}

fn column_lines(board: Board) -> Text {
  var text = ""
  for column in board.view() {
    text.add("{column.name}:")
    for card in column.cards { text.add(" {card}") }
    text.add("\n")
  }

  text
}

fn card_table(board: Board) -> Text {
  var rows: List<List<Text>> = [["COLUMN", "CARD", "KEY", "LENGTH"]]
  for column in board.view() {
    if column.cards.is_empty() { rows.push([column.name]) }
    for at, name in column.cards {
      card = board.cards[name]
      heading: Text = if at == 0 { column.name } else { "" }
      var row: List<Text> = [heading, name, key_text(card.key), "{card.key.size}"]
      if card.move.column != column.name { row.push("from deleted column {card.move.column}") }
      rows.push(row)
    }
  }

  unicode.format_table(rows, [:left, :left, :left, :right])
}

fn key_lengths(board: Board) -> Text {
  shortened = "shortened {board.translations.size.with_noun("time", "times")}"
  sizes = board.cards.map((_, card) => card.key.size)
  longest = sizes.max() else return "Keys: none, {shortened}\n"
  mean = F64(sizes.sum()) / F64(sizes.size)
  "Keys: longest {longest}, mean {mean.to_fixed(1)}, {shortened}\n"
}

fn describe_loss(lost: LostMove, devices: [Device]) -> Text {
  loser = devices[lost.stamp.device]
  "{lost.move.card}: {loser.name}'s move to {lost.move.column} at {lost.stamp.time} "
    + "lost to {describe_winner(lost, devices)}"
}

// Names the card's deletion once, if it has one: as the winner, or else after the winning move.
fn describe_winner(lost: LostMove, devices: [Device]) -> Text {
  (winner, time) = (devices[lost.winner.stamp.device].name[..], lost.winner.stamp.time)
  :place_cards(moves) = lost.winner.effect else return "{winner}'s deletion at {time}"

  // A change has at least one move, and they're all to one column (is_one_run in journals.stet). So
  // there's no need to search a long drag for this card's.
  var text = "{winner}'s move to {moves[0].column} at {time}"
  if lost.deletion is some(deletion) {
    text.add(" (card deleted by {devices[deletion.stamp.device].name} at {deletion.stamp.time})")
  }

  text
}
