// Makes up a day of dragging cards on poor connections.
//
// A seed has to go on making the same day, so keep the random draws here, and their order.
import cli
import random
import ./actions { Action, Drag, Drop }
import ./boards { Board }
import ./drops { Spot }
import ./selections { Selection }
import ./simulation { Event, Settings, Simulation }

pub type Count = Int where 1 <= it <= Size.largest(), "must be a count of at least 1"

pub type Percent = Int where 0 <= it <= 100, "must be from 0 to 100"

pub data Workday {
  devices: Count = 3,  // how many devices, including the office
  cards: Count = 12,   // how many cards the day starts with
  steps: Size = 200,   // how many times someone acts or a connection changes
  drags: Percent = 0,  // how many moves and additions in a hundred are drags of several cards
}

pub Workday is cli.Cli { drags as "--drags PERCENT" }

const first_columns: List<Text> = ["todo", "doing", "review", "done"]

const longest_list = 12

// What happens to a running device in its step, in a hundred. Otherwise someone acts on it.
const crash_percent = 2
const go_offline_percent = 3    // if it's online
const come_online_percent = 10  // if it's offline

// A crashed device can only restart.
const restart_chance = 0.5

// What someone does. Each chance is taken if those above it didn't decide.
const add_column_chance = 0.05  // while there are fewer columns than at first
const delete_column_chance = 0.005
const existing_card_chance = 0.98  // or else they add cards
const delete_card_chance = 0.02    // or else they move the existing card

type Team { rng: random.Rng, drags: Percent, cards_named: Size, columns_named: Size = 0 }

// The office sets the board up, and everyone gets it. Then come the steps, and at the end every
// device is running and online, and has caught up.
pub fn Workday.run(self, settings: Settings) -> Simulation {
  names: List<Text> =
    List.filled_by(@devices, device => if device == 0 { "office" } else { "device{device}" })
  var simulation = Simulation(names, settings)
  var team = Team { rng: random.stream(settings.seed, 1), drags: @drags, cards_named: @cards }
  for column in first_columns { act(edit simulation, 0, :add_column(column)) }
  for number in 1..=@cards {
    column = first_columns[number % first_columns.size]
    act(edit simulation, 0, :add_card(Drop { card: "card{number}", column }))
  }

  simulation.sync()
  for _ in 0..@steps {
    team.step(edit simulation)
    simulation.wait(team.rng.below(1000) * 1ms)
  }

  for device in 0..@devices {
    if simulation.devices[device].state is :crashed(_) { simulation.trigger(device, :restart) }
    simulation.trigger(device, :online)
  }

  simulation.sync()
  simulation
}

fn act(edit simulation: Simulation, device: Size, action: Action) {
  simulation.act(device, action) catch _ { panic("people only do what their screen allows") }
}

fn Team.step(edit self, edit simulation: Simulation) {
  device = @rng.below(simulation.devices.size)
  node = simulation.devices[device].node() else {
    if @rng.chance(restart_chance) { simulation.trigger(device, :restart) }
    return
  }

  if @choose_event(simulation.devices[device].is_online) is some(event) {
    simulation.trigger(device, event)
  } else {
    action = @choose_action(node.replica.board)
    act(edit simulation, device, action)
  }
}

fn Team.choose_event(edit self, is_online: Bool) -> Event? {
  roll = @rng.below(100)
  if roll < crash_percent { return :crash }
  if is_online and roll < crash_percent + go_offline_percent { return :offline }
  if not is_online and roll < crash_percent + come_online_percent { return :online }
  none
}

fn Team.choose_action(edit self, board: Board) -> Action {
  if board.columns.size < first_columns.size and @rng.chance(add_column_chance) {
    @columns_named += 1
    return :add_column("column{@columns_named}")
  }

  if @rng.chance(delete_column_chance) and @rng.choice(board.columns.keys()) is some(column) {
    return :delete_column(column)
  }

  if @rng.chance(existing_card_chance) and @pick_card(board) is some(card) {
    return if @rng.chance(delete_card_chance) {
      :delete_card(card)
    } else if @wants_drag() {
      selection = @choose_selection(board, card)
      :drag(@choose_drag(board, selection))
    } else {
      :move_card(@choose_drop(board, card))
    }
  }

  if @wants_drag() {
    var names = List<Text>()
    for _ in 0..@rng.between(1, longest_list) { names.push(@new_name()) }
    return :drag(@choose_drag(board, :new_cards(names)))
  }

  name = @new_name()
  :add_card(@choose_drop(board, name))
}

fn Team.flip_coin(edit self) -> Bool { @rng.chance(0.5) }

fn Team.new_name(edit self) -> Text {
  @cards_named += 1
  "card{@cards_named}"
}

// Keep the test of `@drags > 0`. It saves a day without drags from drawing a number here, so its
// seed makes the same day as it did before there were drags.
fn Team.wants_drag(edit self) -> Bool { @drags > 0 and @rng.below(100) < @drags }

// Returns a selection that includes this card.
fn Team.choose_selection(edit self, board: Board, card: Text) -> Selection {
  home = board.cards[card].move.column
  if board.has_fallen(board.cards[card], home) and @flip_coin() { return :fallen(home) }
  count = @rng.between(1, longest_list)
  if @flip_coin() {
    column = board.cards_in(board.shown_in(board.cards[card]))
    start = column.find(card) else panic("a card is in its own column")
    range = column[start..].first_items(count)
    return :range(card, range[range.size - 1])
  }

  var names: List<Text> = [card]
  for _ in 1..count {
    if @pick_card(board) is some(other) { names.push_unique(other) }
  }

  :cards(names)
}

// Cards can't go after one of themselves, so they go to the bottom instead.
fn Team.choose_drag(edit self, board: Board, take selection: Selection) -> Drag {
  (column, spot) = @choose_place(board)
  is_after_itself = spot is :after(above) and selection.names(board).has(above)
  Drag { selection, column, spot: if is_after_itself { :bottom } else { spot } }
}

fn Team.choose_drop(edit self, board: Board, card: Str) -> Drop {
  (column, spot) = @choose_place(board)
  Drop { card, column, spot }
}

// Returns a column, and a spot in it.
fn Team.choose_place(edit self, board: Board) -> (Text, Spot) {
  if @flip_coin() and @pick_card(board) is some(above) {
    return (board.shown_in(board.cards[above]), :after(above))
  }

  column = @rng.choice(board.columns.keys()) else boards.fallback
  (column, if @flip_coin() { :top } else { :bottom })
}

// Tries names until one is on this screen.
fn Team.pick_card(edit self, board: Board) -> Text? {
  if board.cards.is_empty() { return none }
  loop {
    name = "card{@rng.between(1, @cards_named)}"
    if board.cards.has(name) { return name }
  }
}
