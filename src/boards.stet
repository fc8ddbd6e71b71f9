// One device's copy of the board. It ends up the same in whatever order the changes arrive.
import ./sort_keys { SortKey }

// The column that's always there, for cards whose own column has been deleted.
pub const fallback: Str = "unsorted"

// When and where a change was made. No two changes have the same stamp, and the greater one wins.
pub data Stamp {
  time: Duration,  // by that device's clock
  device: Size,
  number: Size,  // how many changes that device had made before
}

pub Stamp is Ordered

// Puts a card somewhere. A card's first move adds it.
pub data Move { card: Text, column: Text, key: SortKey }

// Where a card is, and the stamp of the move that put it there.
pub data Card { stamp: Stamp, column: Text, key: SortKey }

// A column as it's shown, with its cards from the top down.
pub data Column { name: Text, cards: List<Text> }

pub type Board {
  pub readonly cards: Map<Text, Card> = Map(),
  pub readonly columns: Map<Text, Stamp> = Map(),
  pub readonly deleted_cards: Set<Text> = Set(),
  pub readonly deleted_columns: Set<Text> = Set(),
}
  claim not @columns.has(fallback)
  // What's deleted never comes back.
  claim every name in @deleted_cards { not @cards.has(name) }
  claim every name in @deleted_columns { not @columns.has(name) }

pub fn Board.new() -> Board { Board {} }

// If several devices add the same column, the earliest decides where it stands.
pub fn Board.add_column(edit self, name: Str, stamp: Stamp) {
  if name == fallback or @deleted_columns.has(name) { return }
  edit first = @columns.get_or_insert(name, stamp)
  if stamp < first { first = stamp }
}

// The cards keep their column's name, so they fall back in the same way whether they were moved
// there before this arrived or after.
pub fn Board.delete_column(edit self, name: Str) {
  claim identical(@cards, old @cards) and @deleted_columns.has(name)

  _ = @columns.swap_remove(name)
  @deleted_columns.add(name)
}

pub fn Board.delete_card(edit self, name: Str) {
  claim @deleted_cards.has(name)
  claim every other: Text {
    other == name or @cards.get(other) == (old @cards).get(other)
  }

  _ = @cards.swap_remove(name)
  @deleted_cards.add(name)
}

// Applies a move, unless its card has been deleted or has a later move.
pub fn Board.place(edit self, move: Move, stamp: Stamp) {
  claim @cards.get(move.card)
    == if (old self).is_beaten(move.card, stamp) {
      (old @cards).get(move.card)
    } else {
      Card { stamp, column: move.column, key: move.key }
    }

  // No other card moves, and a move never takes its card off the board.
  claim every other: Text {
    other == move.card or @cards.get(other) == (old @cards).get(other)
  }

  claim @cards.has(move.card) or (old @deleted_cards).has(move.card)

  if @is_beaten(move.card, stamp) { return }
  @cards[move.card] = Card { stamp, column: move.column, key: move.key }
}

fn Board.is_beaten(self, name: Str, stamp: Stamp) -> Bool {
  @deleted_cards.has(name) or (@cards.get(name) is some(card) and stamp <= card.stamp)
}

// Returns the name of the column in which a card is shown.
pub fn Board.shown_in(self, card: Card) -> Str {
  claim result == if @columns.has(card.column) { card.column[..] } else { fallback }
  claim if @deleted_columns.has(card.column) { result == fallback }

  if @columns.has(card.column) { card.column } else { fallback }
}

// Returns what the screen shows: the columns from the oldest to the newest, and then the fallback.
pub fn Board.view(self) -> List<Column> {
  // Every live card is shown exactly once, and nothing else is shown.
  claim every name: Text {
    result.sum(column => column.cards.count_of(name)) == if @cards.has(name) { 1 } else { 0 }
  }

  // Each is in the column that it should be in, and in order.
  claim every column in result {
    every name in column.cards {
      @cards.get(name) is some(card) and @shown_in(card) == column.name
    }
  }

  claim every column in result { is_in_order(@cards, column.cards) }
  claim result.last() is some(column) and column.name == fallback

  names = @column_names()
  columns = names.map(name => Column { name, cards: @cards_in(name) })
  prove every name: Text {
    columns.sum(column => column.cards.count_of(name))
      == if @cards.get(name) is some(card) { names.count_of(@shown_in(card)) } else { 0 }
  } by {
    if @cards.get(name) is some(card) { counted_by_column(columns, names, name, @shown_in(card)) }
  }

  columns
}

fn Board.column_names(self) -> List<Text> {
  claim every name: Text {
    result.count_of(name) == if name == fallback or @columns.has(name) { 1 } else { 0 }
  }

  claim result.last() == fallback

  var names = @columns.keys().sorted_by(name => @columns[name])
  names.push(fallback)
  names
}

fn Board.cards_in(self, column: Str) -> List<Text> {
  claim every name: Text {
    result.count_of(name)
      == if @cards.get(name) is some(card) and @shown_in(card) == column { 1 } else { 0 }
  }

  claim is_in_order(@cards, result)

  all_names = @cards.keys()
  var names = all_names.filter(name => @shown_in(@cards[name]) == column)
  prove every name: Text {
    all_names.count_of(name) == if @cards.has(name) { 1 } else { 0 }
  }

  prove every name: Text {
    names.count_of(name)
      == if @cards.get(name) is some(card) and @shown_in(card) == column { 1 } else { 0 }
  } by {
    count_in_filter(
      all_names,
      name,
      each => @cards.get(each) is some(card) and @shown_in(card) == column,
    )
  }

  names.sort_by(name => (@cards[name].key[..], name[..]))
  names
}

spec fn is_in_order(cards: Map<Text, Card>, names: [Text]) -> Bool {
  (every name in names { cards.has(name) }) and every j in 0..names.size {
    every i in 0..j { cards[names[i]].key <= cards[names[j]].key }
  }
}

proof fn count_in_filter(names: [Text], name: Text, keep: fn(Text) -> Bool) {
  claim names.filter(keep).count_of(name) == if keep(name) { names.count_of(name) } else { 0 }
}

proof fn counted_by_column(columns: [Column], names: [Text], card: Text, home: Text) {
  require columns.size == names.size
  require every i in 0..names.size {
    columns[i].cards.count_of(card) == if names[i] == home { 1 } else { 0 }
  }

  claim columns.sum(column => column.cards.count_of(card)) == names.count_of(home)

  if names.size > 0 {
    counted_by_column(columns[..names.size - 1], names[..names.size - 1], card, home)
  }
}
