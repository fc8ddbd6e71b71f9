part of boards

proof fn counted_by_column(columns: [Column], names: [Text], card: Text, home: Text) {
  require columns.size == names.size
  require every i in 0..names.size {
    columns[i].cards.count_of(card) == if names[i] == home { 1 } else { 0 }
  }

  claim columns.sum(column => column.cards.count_of(card)) == names.count_of(home)

  if names.size > 0 {
    counted_by_column(columns[..names.size - 1], names[..names.size - 1], card, home)
  }
}

proof fn carrying_keeps_order(translations: [Frozen<Translation>], a: Move, b: Move, epoch: Size) {
  require a.epoch <= epoch, b.epoch <= epoch, epoch <= translations.size
  claim carried(translations, a.epoch, a.key).less(carried(translations, b.epoch, b.key))
    == carried(translations[..epoch], a.epoch, a.key)
      .less(carried(translations[..epoch], b.epoch, b.key))

  if epoch < translations.size {
    earlier = translations[..translations.size - 1]
    carrying_keeps_order(earlier, a, b, epoch)
    keeps_order(
      translations[earlier.size].value,
      carried(earlier, a.epoch, a.key),
      carried(earlier, b.epoch, b.key),
    )
  }
}

proof fn carrying_forges_no_maker(translations: [Frozen<Translation>], epoch: Size, key: [u8]) {
  spec maker = maker_of(carried(translations, epoch, key))
  claim maker is none or maker == maker_of(key)

  if epoch < translations.size {
    earlier = translations[..translations.size - 1]
    carrying_forges_no_maker(earlier, epoch, key)

    // What holds for one translation holds for each in turn.
    forges_no_maker(translations[earlier.size].value, carried(earlier, epoch, key))
  }
}

proof fn same_column_names(a: Board, b: Board) {
  require a.columns == b.columns
  require every name, stamp in a.columns {
    every other, other_stamp in a.columns { name == other or stamp != other_stamp }
  }

  claim a.column_names() == b.column_names()

  (in_a, in_b) = (a.column_names(), b.column_names())
  same_counts_give_same_members(in_a, in_b)
  prove every j in 0..in_a.size {
    every i in 0..j { in_a[i] != in_a[j] }
  } by {
    if in_a[i] == in_a[j] { count_of_repeated(in_a, i, j) }
  }

  prove every j in 0..in_b.size {
    every i in 0..j { in_b[i] != in_b[j] }
  } by {
    if in_b[i] == in_b[j] { count_of_repeated(in_b, i, j) }
  }

  prove in_a.strictly_sorted((x, y) => is_left_of(a.columns, x, y))
  prove in_b.strictly_sorted((x, y) => is_left_of(a.columns, x, y))
  same_members_sorted(in_a, in_b, (x, y) => is_left_of(a.columns, x, y))
}

spec fn is_left_of(columns: Map<Text, Stamp>, left: Text, right: Text) -> Bool {
  columns.get(left) is some(stamp) and if columns.get(right) is some(later) { stamp < later }
}

proof fn same_cards_in(a: Board, b: Board, column: Text) {
  require a.cards == b.cards, a.columns == b.columns
  claim a.cards_in(column) == b.cards_in(column)

  (in_a, in_b) = (a.cards_in(column), b.cards_in(column))
  same_counts_give_same_members(in_a, in_b)
  same_members_sorted(in_a, in_b, (x, y) => is_above(a.cards, x, y))
}

proof fn same_counts_give_same_members(a: [Text], b: [Text]) {
  require every name: Text { a.count_of(name) == b.count_of(name) }
  claim (every name in a { b.has(name) }) and every name in b { a.has(name) }

  // A list has a name just when it counts it. Without these steps, the search takes seconds.
  prove every name in a { a.count_of(name) > 0 and b.count_of(name) > 0 }

  // The same goes the other way.
  prove every name in b { a.count_of(name) > 0 and b.count_of(name) > 0 }
}
