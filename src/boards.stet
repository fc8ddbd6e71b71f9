// One device's copy of the board. It ends up the same in whatever order the changes arrive, as
// agreement.stet proves.
import ./sort_keys { SortKey, maker_of }
import ./translation { Translation, forges_no_maker, keeps_order, translated }

part proofs/boards

// The column that's always there, for cards whose own column has been deleted.
pub const fallback: Str = "unsorted"

// When and where a change was made. No two changes have the same stamp, and the greater one wins.
pub data Stamp {
  time: Duration,  // by that device's clock, but never before the move that this one replaces
  step: Size = 0,  // puts it after that move when their times are equal
  device: Size,
  number: Size,  // how many changes that device had made before
}

pub Stamp is Ordered

// Puts a card somewhere. A card's first move adds it.
pub data Move {
  card: Text,
  column: Text,
  key: SortKey,
  epoch: Size,  // how many times the keys had been shortened, as far as its device knew
}

// The moves of one drag share their stamp, so it takes the card as well to tell which is meant.
pub data MoveId { card: Text, stamp: Stamp }

// The move that put a card where it is, and what that move's key has since been translated to.
pub data Card { move: Move, stamp: Stamp, key: SortKey }

// A column as it's shown, with its cards from the top down.
pub data Column { name: Text, cards: List<Text> }

pub type Board {
  pub readonly cards: Map<Text, Card> = Map(),
  pub readonly columns: Map<Text, Stamp> = Map(),
  pub readonly deleted_cards: Set<Text> = Set(),
  pub readonly deleted_columns: Set<Text> = Set(),
  // All of them are kept, since a device may have been offline for any length of time.
  pub readonly translations: List<Frozen<Translation>> = [],
}
  // A card's key has been through each translation that its move's device hadn't heard of, whether
  // the move arrived before that translation or after it.
  claim every _, card in @cards {
    card.move.epoch <= @translations.size
      and card.key == carried(@translations, card.move.epoch, card.move.key)
  }
  claim not @columns.has(fallback)
  // What's deleted never comes back.
  claim every name in @deleted_cards { not @cards.has(name) }
  claim every name in @deleted_columns { not @columns.has(name) }
  claim every method {
    @deleted_cards.has_all(old @deleted_cards) and @deleted_columns.has_all(old @deleted_columns)
  }
  // A card only leaves the board by being deleted.
  claim every method {
    every name, _ in old @cards { @cards.has(name) or @deleted_cards.has(name) }
  }

pub fn Board.new() -> Board { Board {} }

// If several devices add the same column, the earliest decides where it stands.
pub fn Board.add_column(edit self, name: Str, stamp: Stamp) {
  if name == fallback or @deleted_columns.has(name) { return }
  edit first = @columns.get_or_insert(name, stamp)
  if stamp < first { first = stamp }
}

// The cards keep their column's name, so they fall back in the same way whether they were moved
// there before this arrived or after.
pub fn Board.delete_column(edit self, name: Str) {
  claim identical(@cards, old @cards) and @deleted_columns.has(name)

  _ = @columns.swap_remove(name)
  @deleted_columns.add(name)
}

pub fn Board.delete_card(edit self, name: Str) {
  claim @deleted_cards.has(name)
  claim every other: Text {
    other == name or @cards.get(other) == (old @cards).get(other)
  }

  _ = @cards.swap_remove(name)
  @deleted_cards.add(name)
}

// Applies a move, unless its card has been deleted or has a later move. The translations that it
// was made under have to be here first.
pub fn Board.place(edit self, move: Move, stamp: Stamp) {
  require move.epoch <= @translations.size
  claim if (old self).is_beaten(move.card, stamp) {
    identical(@cards, old @cards)
  } else {
    @cards.get(move.card) is some(card) and card.move == move and card.stamp == stamp
  }

  // No other card moves, and a move never takes its card off the board.
  claim every other: Text {
    other == move.card or @cards.get(other) == (old @cards).get(other)
  }

  claim @cards.has(move.card) or (old @deleted_cards).has(move.card)

  if @is_beaten(move.card, stamp) { return }
  var key = move.key
  for epoch in move.epoch..@translations.size {
    invariant key == carried(@translations[..epoch], move.epoch, move.key)

    key = @translations[epoch].translate(key)
  }

  @cards[move.card] = Card { move, stamp, key }
}

// Applies the moves of one change. Each wins or loses by itself.
pub fn Board.place_all(edit self, moves: [Move], stamp: Stamp) {
  proved require has_each_card_once(moves)
  claim every move in moves {
    if (old self).is_beaten(move.card, stamp) {
      @cards.get(move.card) == (old @cards).get(move.card)
    } else {
      @cards.get(move.card) is some(card) and card.move == move and card.stamp == stamp
    }
  }

  claim every other: Text {
    moves.any(move => move.card == other) or @cards.get(other) == (old @cards).get(other)
  }

  for move in moves { @place(move, stamp) }
}

pub spec fn has_each_card_once(moves: [Move]) -> Bool {
  every j in 0..moves.size {
    every i in 0..j { moves[i].card != moves[j].card }
  }
}

fn Board.is_beaten(self, name: Str, stamp: Stamp) -> Bool {
  @deleted_cards.has(name) or (@cards.get(name) is some(card) and stamp <= card.stamp)
}

// Returns fresh keys for the cards that are here now.
pub fn Board.fresh_keys(self) -> Translation {
  claim every _, card in @cards { result.old_keys.has(card.key) }

  Translation(@cards.map((_, card) => card.key))
}

// Applies the next translation. It may have been made from a board with other cards than these.
pub fn Board.shorten(edit self, take translation: Frozen<Translation>) {
  // No card comes, goes or changes its column.
  claim every name: Text { @cards.get(name)?.move == (old @cards).get(name)?.move }
  claim identical(@columns, old @columns)

  // Any two cards stay in the same order.
  claim every a, was_a in old @cards {
    every b, was_b in old @cards { (@cards[a].key < @cards[b].key) == (was_a.key < was_b.key) }
  }

  spec before = @cards
  translate_cards(edit @cards, translation.value)
  prove every a, was_a in before {
    every b, was_b in before { (@cards[a].key < @cards[b].key) == (was_a.key < was_b.key) }
  } by {
    keeps_order(translation.value, was_a.key, was_b.key)
  }

  @translations.push(translation)
}

fn translate_cards(edit cards: Map<Text, Card>, translation: Translation) {
  claim every name: Text { cards.has(name) == (old cards).has(name) }
  claim every name, was in old cards {
    cards[name].move == was.move
      and cards[name].stamp == was.stamp
      and cards[name].key == translated(translation, was.key)
  }

  for _, edit card in cards { card.key = translation.translate(card.key) }
}

// Two cards are in the order that their keys had in every earlier epoch in which both keys
// existed. So a late move is between the same cards as it was on the screen where it was made.
pub proof fn late_moves_keep_their_place(board: Board, a: Text, b: Text, epoch: Size) {
  require board.cards.has(a), board.cards.has(b)
  require board.cards[a].move.epoch <= epoch, board.cards[b].move.epoch <= epoch
  require epoch <= board.translations.size
  claim (board.cards[a].key < board.cards[b].key)
    == key_in_epoch(board, board.cards[a].move, epoch)
      .less(key_in_epoch(board, board.cards[b].move, epoch))

  carrying_keeps_order(board.translations, board.cards[a].move, board.cards[b].move, epoch)
}

// Keys that different devices made stay different, whichever shortenings each was made under.
pub proof fn makers_keep_keys_apart(board: Board, a: Text, b: Text) {
  require board.cards.has(a), board.cards.has(b)

  spec first = board.cards[a].move
  spec second = board.cards[b].move

  require maker_of(first.key) is some(one) and maker_of(second.key) is some(other) and one != other

  claim board.cards[a].key != board.cards[b].key

  // In the later key's epoch it still ends in its device's number, and the other key doesn't.
  epoch = max(first.epoch, second.epoch)
  carrying_forges_no_maker(board.translations[..epoch], first.epoch, first.key)
  carrying_forges_no_maker(board.translations[..epoch], second.epoch, second.key)
  late_moves_keep_their_place(board, a, b, epoch)
  late_moves_keep_their_place(board, b, a, epoch)
}

pub spec fn key_in_epoch(board: Board, move: Move, epoch: Size) -> [u8] {
  carried(board.translations[..min(epoch, board.translations.size)], move.epoch, move.key)
}

// What a key that was made in this epoch becomes, by all the translations from then on.
pub spec fn carried(translations: [Frozen<Translation>], epoch: Size, key: [u8]) -> [u8] {
  if translations.size <= epoch { return key }
  last = translations.size - 1
  translated(translations[last].value, carried(translations[..last], epoch, key))
}

// Returns the name of the column in which a card is shown.
pub fn Board.shown_in(self, card: Card) -> Str {
  claim result == if @columns.has(card.move.column) { card.move.column[..] } else { fallback }
  claim if @deleted_columns.has(card.move.column) { result == fallback }

  if @columns.has(card.move.column) { card.move.column } else { fallback }
}

// Whether a card is shown in the fallback, as from this deleted column.
pub fn Board.has_fallen(self, card: Card, column: Str) -> Bool {
  card.move.column == column and @shown_in(card) != column
}

// Whether one card is shown above another, or would be if they were in one column.
pub fn Board.is_before(self, upper: Text, lower: Text) -> Bool {
  require @cards.has(upper), @cards.has(lower)
  claim result == is_above(@cards, upper, lower)

  (@cards[upper].key[..], upper[..]) < (@cards[lower].key[..], lower[..])
}

// Returns what the screen shows: the columns from the oldest to the newest, and then the fallback.
pub fn Board.view(self) -> List<Column> {
  // Every live card is shown exactly once, and nothing else is shown.
  claim every name: Text {
    result.sum(column => column.cards.count_of(name)) == if @cards.has(name) { 1 } else { 0 }
  }

  // Each is in the column that it should be in, and in order.
  claim every column in result {
    every name in column.cards {
      @cards.get(name) is some(card) and @shown_in(card) == column.name
    }
  }

  claim every column in result { is_in_order(@cards, column.cards) }
  claim result.last() is some(column) and column.name == fallback

  names = @column_names()
  columns = names.map(name => Column { name, cards: @cards_in(name) })
  prove every name: Text {
    columns.sum(column => column.cards.count_of(name))
      == if @cards.get(name) is some(card) { names.count_of(@shown_in(card)) } else { 0 }
  } by {
    if @cards.get(name) is some(card) { counted_by_column(columns, names, name, @shown_in(card)) }
  }

  columns
}

// What's shown doesn't depend on the order in which cards and columns came to the board.
pub proof fn equal_boards_look_alike(a: Board, b: Board) {
  require a == b
  require every name, stamp in a.columns {
    every other, other_stamp in a.columns { name == other or stamp != other_stamp }
  }

  claim a.view() == b.view()

  same_column_names(a, b)
  prove every column: Text { a.cards_in(column) == b.cards_in(column) } by {
    same_cards_in(a, b, column)
  }
}

fn Board.column_names(self) -> List<Text> {
  claim every name: Text {
    result.count_of(name) == if name == fallback or @columns.has(name) { 1 } else { 0 }
  }

  claim result.last() == fallback
  claim every j in 0..result.size - 1 {
    @columns.has(result[j]) and every i in 0..j {
      @columns.get(result[i]) is some(earlier) and earlier <= @columns[result[j]]
    }
  }

  var names = @columns.keys().sorted_by(name => @columns[name])
  names.push(fallback)
  names
}

// Returns the cards that are shown in a column, from the top down.
pub fn Board.cards_in(self, column: Str) -> List<Text> {
  claim every name: Text {
    result.count_of(name)
      == if @cards.get(name) is some(card) and @shown_in(card) == column { 1 } else { 0 }
  }

  claim is_in_order(@cards, result)

  all_names = @cards.keys()
  var names = all_names.filter(name => @shown_in(@cards[name]) == column)
  prove every name: Text {
    all_names.count_of(name) == if @cards.has(name) { 1 } else { 0 }
  }

  names.sort_by(name => (@cards[name].key[..], name[..]))
  names
}

pub spec fn is_in_order(cards: Map<Text, Card>, names: [Text]) -> Bool {
  every j in 0..names.size {
    every i in 0..j { is_above(cards, names[i], names[j]) }
  }
}

// Cards are shown by their keys. Their names would settle a tie.
pub spec fn is_above(cards: Map<Text, Card>, upper: Text, lower: Text) -> Bool {
  cards.get(upper) is some(a)
    and cards.get(lower) is some(b)
    and (a.key < b.key or (a.key == b.key and upper < lower))
}
