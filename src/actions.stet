// What people do on a screen, and when it's refused.
import ./boards { Board, fallback }
import ./drops { Spot }
import ./selections { Selection, has_no_repeats, is_allowed }

// The one device that may shorten keys, so that all translations form a single chain.
pub const designated: Size = 0

pub data Drop { card: Text, column: Text, spot: Spot = :bottom }

// Several cards that are added or moved at once, and land side by side.
pub data Drag { selection: Selection, column: Text, spot: Spot = :bottom }

pub type Action =
  | add_column(Text)
  | delete_column(Text)
  | add_card(Drop)
  | move_card(Drop)
  | drag(Drag)
  | delete_card(Text)
  | shorten
  | clear_lost_moves

pub type Refusal =
  | no_column(Text)
  | no_card(Text)
  | not_in_column(card: Text, column: Text)
  | name_used(Text)
  | deletes_fallback
  | not_designated
  | empty_list
  | listed_twice(Text)
  | after_dragged(Text)
  | range_spans_columns(first: Text, last: Text)
  | range_reversed(first: Text, last: Text)
  | none_fallen(column: Text)

pub fn Refusal.message(self) -> Text {
  match self {
    :no_column(name) => "there's no column {name} on this screen"
    :no_card(name) => "there's no card {name} on this screen"
    :not_in_column(card, column) => "{card} isn't in {column} on this screen"
    :name_used(name) => "the name {name} has been used already"
    :deletes_fallback => "the column {fallback} can't be deleted"
    :not_designated => "only the first device shortens keys"
    :empty_list => "the list has no cards"
    :listed_twice(name) => "{name} is listed twice"
    :after_dragged(name) => "the cards can't go after {name}, which is one of them"
    :range_spans_columns(first, last) =>
      "{first} and {last} are in different columns on this screen"
    :range_reversed(first, last) => "{first} is below {last} on this screen"
    :none_fallen(column) => "no card on this screen has fallen from {column}"
  }
}

// Returns why a device that shows this board can't take the action, or none if it can.
pub fn Action.refusal(self, board: Board, device: Size) -> Refusal? {
  match self {
    :add_column(name) => if is_shown(board, name) or board.deleted_columns.has(name) {
      :name_used(name)
    } else {
      none
    }
    :delete_column(name) if name == fallback => :deletes_fallback
    :delete_column(name) => if board.columns.has(name) { none } else { :no_column(name) }
    :add_card(drop) if is_used(board, drop.card) => :name_used(drop.card)
    :move_card(drop) if not board.cards.has(drop.card) => :no_card(drop.card)
    :add_card(drop) | :move_card(drop) => spot_refusal(board, drop.column, drop.spot)
    :drag(drag) => drag.refusal(board)
    :delete_card(name) => if board.cards.has(name) { none } else { :no_card(name) }
    :shorten => if device == designated { none } else { :not_designated }
    :clear_lost_moves => none
  }
}

fn Drag.refusal(self, board: Board) -> Refusal? {
  if selection_refusal(board, @selection) is some(refusal) { return refusal }
  if spot_refusal(board, @column, @spot) is some(refusal) { return refusal }
  :after(name) = @spot else return none
  if @selection.names(board).has(name) { :after_dragged(name) } else { none }
}

fn selection_refusal(board: Board, selection: Selection) -> Refusal? {
  claim (result is none) == is_allowed(selection, board)

  match selection {
    :new_cards(names) if names.first_where(name => is_used(board, name)) is some(used) =>
      :name_used(used)
    :cards(names) if names.first_where(name => not board.cards.has(name)) is some(missing) =>
      :no_card(missing)
    :new_cards(names) | :cards(names) => list_refusal(names)
    :range(first, last) => range_refusal(board, first, last)
    :fallen(column) if board.cards.any((_, card) => board.has_fallen(card, column)) => none
    :fallen(column) => :none_fallen(column)
  }
}

fn list_refusal(names: [Text]) -> Refusal? {
  claim (result is none) == (names.size > 0 and has_no_repeats(names))

  if names.is_empty() { return :empty_list }
  var listed = Set<Text>()
  for at, name in names {
    invariant every other: Text { listed.has(other) == names[..at].has(other) }

    if listed.has(name) { return :listed_twice(name) }
    listed.add(name)
  }

  none
}

fn range_refusal(board: Board, first: Text, last: Text) -> Refusal? {
  top = board.cards.get(first) else return :no_card(first)
  bottom = board.cards.get(last) else return :no_card(last)
  if board.shown_in(top) != board.shown_in(bottom) { return :range_spans_columns(first, last) }
  if board.is_before(last, first) { :range_reversed(first, last) } else { none }
}

fn spot_refusal(board: Board, column: Str, spot: Spot) -> Refusal? {
  if not is_shown(board, column) { return :no_column(column) }
  :after(name) = spot else return none
  above = board.cards.get(name) else return :no_card(name)
  if board.shown_in(above) == column { none } else { :not_in_column(name, column) }
}

fn is_used(board: Board, card: Str) -> Bool {
  board.cards.has(card) or board.deleted_cards.has(card)
}

fn is_shown(board: Board, column: Str) -> Bool { column == fallback or board.columns.has(column) }
