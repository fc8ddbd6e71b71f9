// A change is the record of one action, and is what devices send each other. A journal is the list
// of the changes that a device has applied, in the order that it applied them.
import ./actions { designated }
import ./boards { Move, MoveId, Stamp, has_each_card_once }
import ./sort_keys { maker_of }
import ./translation { Translation }

part proofs/journals

// For each device, how many of its changes have been applied.
pub type Version = List<Size>

pub type Effect =
  | add_column(Text)
  | delete_column(Text)
  | place_cards(List<Move>)  // a drop's one move, or a drag's from the top down
  | delete_card(Text)
  | shorten(Frozen<Translation>)
  // The lost moves that its screen listed. A time or a version in their place would also cover
  // moves that nobody has yet seen lose, and those would vanish unreported.
  | clear(List<MoveId>)

// The moves that an effect makes. Only a drop or a drag has any.
pub spec fn Effect.moves(self) -> [Move] {
  if self is :place_cards(moves) { moves } else { [] }
}

pub spec fn Effect.places(self, card: Text) -> Bool {
  any move in @moves() { move.card == card }
}

pub spec fn Effect.deletes(self, card: Text) -> Bool { self is :delete_card(name) and name == card }

pub type Change {
  pub readonly stamp: Stamp,
  pub readonly seen: Version,           // what its device had applied before it
  pub readonly replaces: List<MoveId>,  // what had put its cards where that device showed them
  pub readonly effect: Effect,
  // This is only for speed. Each crash, restart and shortening copies a journal, which updates the
  // reference count of every change. Unpadded, a change and its count take 120 bytes, and at 120 or
  // 128 that copy is slow, most likely because counts that are 128 bytes apart can use only half of
  // the processor's cache. So a new field may make this needless. To tell, build with and without
  // it, and run `stet profile WITH WITHOUT -- random --steps 200000`. That last measured 1.2 times
  // as long without it.
  padding: (Int, Int) = (0, 0),
}
  claim can_make(@stamp.device, @effect)

pub fn Change.new(
  stamp: Stamp,
  take seen: Version,
  take replaces: List<MoveId>,
  take effect: Effect,
) -> Change {
  proved require can_make(stamp.device, effect)

  Change { stamp, seen, replaces, effect }
}

pub spec fn can_make(device: Size, effect: Effect) -> Bool {
  (if effect is :shorten(_) { device == designated })
    and if effect is :place_cards(moves) {
      is_one_run(moves) and every move in moves { maker_of(move.key) == device }
    }
}

// The moves put different cards in one column, each below the one before it.
pub spec fn is_one_run(moves: [Move]) -> Bool {
  moves.size > 0 and has_each_card_once(moves) and every j in 0..moves.size {
    every i in 0..j {
      moves[i].column == moves[j].column and moves[i].key < moves[j].key
    }
  }
}

pub spec fn has_heard_all(journal: [Frozen<Change>], changes: [Frozen<Change>]) -> Bool {
  every change in changes { journal.has(change) }
}

// Each device's changes are in the order that it made them, and none is there twice.
pub spec fn is_in_sequence(journal: [Frozen<Change>]) -> Bool {
  every j in 0..journal.size {
    every i in 0..j {
      if journal[i].stamp.device == journal[j].stamp.device {
        journal[i].stamp.number < journal[j].stamp.number
      }
    }
  }
}

// The journal has each device's changes from its first on, with no gaps, and the version counts
// them.
pub spec fn is_counted_by(journal: [Frozen<Change>], version: Version) -> Bool {
  (every change in journal {
    change.stamp.device < version.size and change.stamp.number < version[change.stamp.device]
  })
    and every device, count in version {
      made_by(journal, device).size == count
        and every number, change in made_by(journal, device) { change.stamp.number == number }
    }
}

spec fn made_by(journal: [Frozen<Change>], device: Int) -> [Frozen<Change>] {
  journal.filter(change => change.stamp.device == device)
}

pub spec fn lacks(version: Version, change: Change) -> Bool {
  version.get(change.stamp.device) is some(count) and change.stamp.number >= count
}

pub spec fn shortenings(journal: [Frozen<Change>]) -> [Frozen<Translation>] {
  last = journal.last() else return []
  earlier = shortenings(journal[..journal.size - 1])
  if last.effect is :shorten(translation) { earlier + [translation] } else { earlier }
}
