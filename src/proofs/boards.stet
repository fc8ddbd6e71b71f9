part of boards

proof fn counted_by_column(columns: [Column], names: [Text], card: Text, home: Text) {
  require columns.size == names.size
  require every i in 0..names.size {
    columns[i].cards.count_of(card) == if names[i] == home { 1 } else { 0 }
  }

  claim columns.sum(column => column.cards.count_of(card)) == names.count_of(home)

  if names.size > 0 {
    counted_by_column(columns[..names.size - 1], names[..names.size - 1], card, home)
  }
}

proof fn carrying_keeps_order(translations: [Frozen<Translation>], a: Move, b: Move, epoch: Size) {
  require a.epoch <= epoch, b.epoch <= epoch, epoch <= translations.size
  claim carried(translations, a.epoch, a.key).less(carried(translations, b.epoch, b.key))
    == carried(translations[..epoch], a.epoch, a.key)
      .less(carried(translations[..epoch], b.epoch, b.key))

  if epoch < translations.size {
    earlier = translations[..translations.size - 1]
    carrying_keeps_order(earlier, a, b, epoch)
    keeps_order(
      translations[earlier.size].value,
      carried(earlier, a.epoch, a.key),
      carried(earlier, b.epoch, b.key),
    )
  }
}
