// Which cards a drag takes.
import ./boards { Board, fallback, is_above, is_in_order }

pub type Selection =
  | new_cards(List<Text>)
  | cards(List<Text>)
  | range(first: Text, last: Text)
  | fallen(column: Text)  // the cards that are shown as from this deleted column

// Returns the cards, as this screen has them, in the order in which they're to land.
pub fn Selection.names(self, board: Board) -> List<Text> {
  require if self is :range(first, last) { board.cards.has(first) and board.cards.has(last) }
  claim is_list_of(result, self, board)
  claim if is_allowed(self, board) { result.size > 0 and has_no_repeats(result) }

  match self {
    :new_cards(names) | :cards(names) => names
    :range(first, last) => board.cards_in(board.shown_in(board.cards[first])).filter(name => {
      not board.is_before(name, first) and not board.is_before(last, name)
    })
    :fallen(column) =>
      board.cards_in(fallback).filter(name => { board.has_fallen(board.cards[name], column) })
  }
}

// A list is in the order given, and the others are in the screen's order.
pub spec fn is_list_of(names: [Text], selection: Selection, board: Board) -> Bool {
  match selection {
    :new_cards(given) | :cards(given) => names == given
    :range(_, _) | :fallen(_) => is_in_order(board.cards, names)
      and every name: Text { names.has(name) == takes(selection, board, name) }
  }
}

pub spec fn takes(selection: Selection, board: Board, name: Text) -> Bool {
  match selection {
    :new_cards(given) | :cards(given) => given.has(name)
    :range(first, last) => share_a_column(board, first, name)
      and not is_above(board.cards, name, first)
      and not is_above(board.cards, last, name)
    :fallen(column) => board.cards.get(name) is some(card)
      and card.move.column == column
      and column != fallback
      and not board.columns.has(column)
  }
}

pub spec fn is_allowed(selection: Selection, board: Board) -> Bool {
  match selection {
    :new_cards(given) => given.size > 0 and has_no_repeats(given) and every name in given {
      not board.cards.has(name) and not board.deleted_cards.has(name)
    }
    :cards(given) => given.size > 0
      and has_no_repeats(given)
      and every name in given { board.cards.has(name) }
    :range(first, last) =>
      share_a_column(board, first, last) and not is_above(board.cards, last, first)
    :fallen(_) => any name, _ in board.cards { takes(selection, board, name) }
  }
}

spec fn share_a_column(board: Board, a: Text, b: Text) -> Bool {
  board.cards.get(a) is some(one)
    and board.cards.get(b) is some(other)
    and board.shown_in(one) == board.shown_in(other)
}

pub spec fn has_no_repeats(names: [Text]) -> Bool {
  every j in 0..names.size {
    every i in 0..j { names[i] != names[j] }
  }
}
