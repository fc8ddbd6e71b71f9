// What's proved of a replica's list of lost moves, which conflicts.stet works out from its journal.
// None of this runs.
part of replicas

import ./conflicts { is_cleared, is_listed_before, is_replaced, lists, lists_all_of, lost_moves }

// A move never just vanishes. It's on the board, someone who saw it there replaced it, it's
// listed as lost, or it has been cleared. A move that's listed is none of the others.
pub proof fn no_move_vanishes(replica: Replica, change: Frozen<Change>, move: Move) {
  require replica.journal.has(change), change.effect.moves().has(move)

  spec stands = replica.board.cards.get(move.card) is some(card)
    and card.stamp == change.stamp
    and card.move == move
  spec was_replaced = is_replaced(replica.journal, move.card, change.stamp)
  spec was_cleared = is_cleared(replica.journal, move.card, change.stamp)
  claim lists(lost_moves(replica.journal), move.card, change.stamp)
    == (not stands and not was_replaced and not was_cleared)

  stamps_differ(replica.journal)
}

// Nobody is sent to look for a card that's gone. A lost move comes with a deletion just when its
// card isn't on the board.
pub proof fn gone_cards_are_explained(replica: Replica) {
  claim every lost in lost_moves(replica.journal) {
    (lost.deletion is none) == replica.board.cards.has(lost.move.card)
  }
}

// Devices that have heard of the same changes list the same lost moves, in whatever order they
// heard.
pub proof fn same_changes_give_same_lost_moves(a: Replica, b: Replica) {
  require has_heard_all(a.journal, b.journal), has_heard_all(b.journal, a.journal)
  claim lost_moves(a.journal) == lost_moves(b.journal)

  lists_all_of(a.journal, b.journal)
  lists_all_of(b.journal, a.journal)
  same_members_sorted(
    lost_moves(a.journal),
    lost_moves(b.journal),
    (x, y) => is_listed_before(x, y),
  )
}

// A clearing names just the moves that its screen listed, and then that screen lists none.
pub proof fn a_clearing_empties_its_list(
  before: Replica,
  after: Replica,
  clearing: Frozen<Change>,
  ids: List<MoveId>,
) {
  require after.journal == before.journal + [clearing]
  require clearing.effect == :clear(ids), are_open_losses(ids, before.journal)
  claim every id: MoveId {
    ids.has(id) == lists(lost_moves(before.journal), id.card, id.stamp)
  }

  claim lost_moves(after.journal).is_empty()
}

// A device that has a clearing lists none of its moves, whatever else it hears before or after.
pub proof fn cleared_moves_stay_cleared(replica: Replica, clearing: Frozen<Change>, id: MoveId) {
  require replica.journal.has(clearing), clearing.effect is :clear(ids) and ids.has(id)
  claim not lists(lost_moves(replica.journal), id.card, id.stamp)
}
