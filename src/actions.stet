// What people do on a screen, and when it's refused.
import ./boards { Board, fallback }
import ./drops { Spot }

// The one device that may shorten keys, so that all translations form a single chain.
pub const designated: Size = 0

pub data Drop { card: Text, column: Text, spot: Spot = :bottom }

pub type Action =
  | add_column(Text)
  | delete_column(Text)
  | add_card(Drop)
  | move_card(Drop)
  | delete_card(Text)
  | shorten

pub type Refusal =
  | no_column(Text)
  | no_card(Text)
  | not_in_column(card: Text, column: Text)
  | name_used(Text)
  | deletes_fallback
  | not_designated

pub fn Refusal.message(self) -> Text {
  match self {
    :no_column(name) => "there's no column {name} on this screen"
    :no_card(name) => "there's no card {name} on this screen"
    :not_in_column(card, column) => "{card} isn't in {column} on this screen"
    :name_used(name) => "the name {name} has been used already"
    :deletes_fallback => "the column {fallback} can't be deleted"
    :not_designated => "only the first device shortens keys"
  }
}

// Returns why a device that shows this board can't take the action, or none if it can.
pub fn Action.refusal(self, board: Board, device: Size) -> Refusal? {
  match self {
    :add_column(name) => if is_shown(board, name) or board.deleted_columns.has(name) {
      :name_used(name)
    } else {
      none
    }
    :delete_column(name) if name == fallback => :deletes_fallback
    :delete_column(name) => if board.columns.has(name) { none } else { :no_column(name) }
    :add_card(drop) if board.cards.has(drop.card) or board.deleted_cards.has(drop.card) =>
      :name_used(drop.card)
    :move_card(drop) if not board.cards.has(drop.card) => :no_card(drop.card)
    :add_card(drop) | :move_card(drop) => drop.refusal(board)
    :delete_card(name) => if board.cards.has(name) { none } else { :no_card(name) }
    :shorten => if device == designated { none } else { :not_designated }
  }
}

fn Drop.refusal(self, board: Board) -> Refusal? {
  if not is_shown(board, @column) { return :no_column(@column) }
  :after(name) = @spot else return none
  above = board.cards.get(name) else return :no_card(name)
  if board.shown_in(above) == @column { none } else { :not_in_column(name, @column) }
}

fn is_shown(board: Board, column: Str) -> Bool { column == fallback or board.columns.has(column) }
