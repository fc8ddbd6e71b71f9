// Makes up a day of dragging cards on poor connections.
import cli
import random
import ./actions { Action, Drag, Drop }
import ./boards { Board }
import ./drops { Spot }
import ./selections { Selection }
import ./simulation { Settings, Simulation }

pub type Count = Int where 1 <= it <= Size.largest(), "must be a count of at least 1"

pub type Percent = Int where 0 <= it <= 100, "must be from 0 to 100"

pub data Workday {
  devices: Count = 3,  // how many devices, including the office
  cards: Count = 12,   // how many cards the day starts with
  steps: Size = 200,   // how many times someone acts or a connection changes
  drags: Percent = 0,  // how many moves and additions in a hundred are drags of several cards
}

pub Workday is cli.Cli { drags as "--drags PERCENT" }

const first_columns: List<Text> = ["todo", "doing", "review", "done"]

const longest_list = 12

type Team { rng: random.Rng, drags: Percent, cards_named: Size, columns_named: Size = 0 }

// The office sets the board up, and everyone gets it. Then come the steps, and at the end every
// device is running and online, and has caught up.
pub fn Workday.run(self, settings: Settings) -> Simulation {
  names: List<Text> =
    List.filled_by(@devices, device => if device == 0 { "office" } else { "device{device}" })
  var simulation = Simulation(names, settings)
  var team = Team { rng: random.stream(settings.seed, 1), drags: @drags, cards_named: @cards }
  for column in first_columns { act(edit simulation, 0, :add_column(column)) }
  for number in 1..=@cards {
    column = first_columns[number % first_columns.size]
    act(edit simulation, 0, :add_card(Drop { card: "card{number}", column }))
  }

  simulation.sync()
  for _ in 0..@steps {
    team.step(edit simulation)
    simulation.wait(team.rng.below(1000) * 1ms)
  }

  for device in 0..@devices {
    if simulation.devices[device].state is :crashed(_) { simulation.trigger(device, :restart) }
    simulation.trigger(device, :online)
  }

  simulation.sync()
  simulation
}

fn act(edit simulation: Simulation, device: Size, action: Action) {
  simulation.act(device, action) catch _ { panic("people only do what their screen allows") }
}

fn Team.step(edit self, edit simulation: Simulation) {
  device = @rng.below(simulation.devices.size)
  node = simulation.devices[device].node() else {
    if @rng.chance(0.5) { simulation.trigger(device, :restart) }
    return
  }

  is_online = simulation.devices[device].is_online
  match @rng.below(100) {
    0..=1 => simulation.trigger(device, :crash)
    2..=4 if is_online => simulation.trigger(device, :offline)
    2..=11 if not is_online => simulation.trigger(device, :online)
    else => {
      action = @choose_action(node.replica.board)
      act(edit simulation, device, action)
    }
  }
}

fn Team.choose_action(edit self, board: Board) -> Action {
  if board.columns.size < first_columns.size and @rng.chance(0.05) {
    @columns_named += 1
    return :add_column("column{@columns_named}")
  }

  if @rng.chance(0.005) and @rng.choice(board.columns.keys()) is some(column) {
    return :delete_column(column)
  }

  if @rng.chance(0.98) and @pick_card(board) is some(card) {
    return if @rng.chance(0.02) {
      :delete_card(card)
    } else if @wants_drag() {
      selection = @choose_selection(board, card)
      :drag(@choose_drag(board, selection))
    } else {
      :move_card(@choose_drop(board, card))
    }
  }

  if @wants_drag() {
    var names = List<Text>()
    for _ in 0..@rng.between(1, longest_list) { names.push(@new_name()) }
    return :drag(@choose_drag(board, :new_cards(names)))
  }

  name = @new_name()
  :add_card(@choose_drop(board, name))
}

fn Team.new_name(edit self) -> Text {
  @cards_named += 1
  "card{@cards_named}"
}

// Without drags this draws no number, which would change the day that a seed makes.
fn Team.wants_drag(edit self) -> Bool { @drags > 0 and @rng.below(100) < @drags }

// Returns a selection that includes this card.
fn Team.choose_selection(edit self, board: Board, card: Text) -> Selection {
  home = board.cards[card].move.column
  if board.has_fallen(board.cards[card], home) and @rng.chance(0.5) { return :fallen(home) }
  count = @rng.between(1, longest_list)
  if @rng.chance(0.5) {
    column = board.cards_in(board.shown_in(board.cards[card]))
    start = column.find(card) else panic("a card is in its own column")
    range = column[start..].first_items(count)
    return :range(card, range[range.size - 1])
  }

  var names: List<Text> = [card]
  for _ in 1..count {
    if @pick_card(board) is some(other) { names.push_unique(other) }
  }

  :cards(names)
}

fn Team.choose_drag(edit self, board: Board, take selection: Selection) -> Drag {
  names = selection.names(board)
  drop = @choose_drop(board, names[0])
  spot: Spot = if drop.spot is :after(above) and names.has(above) { :bottom } else { drop.spot }
  Drag { selection, column: drop.column, spot }
}

fn Team.choose_drop(edit self, board: Board, card: Str) -> Drop {
  if @rng.chance(0.5) and @pick_card(board) is some(above) {
    return Drop { card, column: board.shown_in(board.cards[above]), spot: :after(above) }
  }

  column = @rng.choice(board.columns.keys()) else boards.fallback
  spot: Spot = if @rng.chance(0.5) { :top } else { :bottom }
  Drop { card, column, spot }
}

// Tries names until one is on this screen.
fn Team.pick_card(edit self, board: Board) -> Text? {
  if board.cards.is_empty() { return none }
  loop {
    name = "card{@rng.between(1, @cards_named)}"
    if board.cards.has(name) { return name }
  }
}
