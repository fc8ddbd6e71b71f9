// Which cards a drag takes.
import ./boards { Board, fallback }

pub type Selection =
  | new_cards(List<Text>)
  | cards(List<Text>)
  | range(first: Text, last: Text)
  | fallen(column: Text)  // the cards that are shown as from this deleted column

// Returns the cards, as this screen has them, in the order in which they're to land.
pub fn Selection.names(self, board: Board) -> List<Text> {
  require if self is :range(first, last) { board.cards.has(first) and board.cards.has(last) }

  match self {
    :new_cards(names) | :cards(names) => names
    :range(first, last) => board.cards_in(board.shown_in(board.cards[first])).filter(name => {
      not board.is_before(name, first) and not board.is_before(last, name)
    })
    :fallen(column) =>
      board.cards_in(fallback).filter(name => { board.has_fallen(board.cards[name], column) })
  }
}
