// The rules that each device follows: what it saves, what it sends, and when keys are shortened.
//
// A node announces each change once, and also asks its peers in turn for what it lacks. The asking
// makes up for every lost message, so there are no acknowledgements or retries.
import ./actions { Action, designated }
import ./boards { Board }
import ./journals { Change, Version }
import ./replicas { Replica }
import ./translation { fresh_key_size }

// How often `tick` is to be called.
pub const tick_interval = 1s

pub type Message =
  | changes(List<Frozen<Change>>)
  | catch_up(Version)  // asks for the changes that this version lacks

pub data Packet { from: Size, to: Size, message: Message }

pub data Config {
  device: Size,
  device_count: Size,
  max_key_size: Int,  // a longer key makes the designated node shorten them all
} where device < device_count

// All that survives a crash. Replaying a shortening touches every card, so a new checkpoint is
// saved after each one.
pub type Disk { checkpoint: Replica, later: List<Frozen<Change>> }

pub fn Disk.new(config: Config) -> Disk {
  Disk { checkpoint: Replica(config.device, config.device_count), later: [] }
}

spec fn saved_journal(disk: Disk) -> [Frozen<Change>] { disk.checkpoint.journal + disk.later }

pub type Node {
  config: Config,
  pub readonly replica: Replica,
  pub readonly disk: Disk,
  last_asked: Size,
  // The journal's size when a tick last found no overgrown key. Until that changes, ticks don't
  // look again, so a quiet second costs the same on any board.
  keys_checked_at: Size? = none,
}
  claim saved_journal(@disk).is_prefix_of(@replica.journal)
  // What has been saved stays saved, even when a checkpoint takes its place.
  claim every method { saved_journal(old @disk).is_prefix_of(saved_journal(@disk)) }
  // A crash can only lose what was heard from others, which they can send again.
  claim every method except [receive] {
    saved_journal(@disk) == @replica.journal or @replica.journal == old @replica.journal
  }
  // A tick that doesn't look at the keys misses no overgrown one.
  claim if @keys_checked_at is some(size) {
    size < @replica.journal.size
      or (size == @replica.journal.size
        and not has_overgrown_key(@replica.board, @config.max_key_size))
  }

// Starts a node from what it had saved.
pub fn Node.start(config: Config, take disk: Disk) -> Node {
  claim result.replica.journal == saved_journal(old disk) and identical(result.disk, old disk)

  var replica = disk.checkpoint
  for change in disk.later {
    if not replica.receive(change) { panic("a saved journal is in an order that applies") }
  }

  Node { config, replica, disk, last_asked: config.device }
}

// Takes an action on this device's screen, or fails with a Refusal.
pub fn Node.act(edit self, action: Action, now: Duration) -> List<Packet> {
  // The change is on disk before anyone sees it, along with all that it depends on. Otherwise a
  // crash could lose it, and the next change would be given its number.
  claim if succeeds { saved_journal(@disk) == @replica.journal }
  claim if succeeds { @replica.journal.size == old @replica.journal.size + 1 }

  @replica.act(action, now)
  @save()
  var packets = List<Packet>()
  for peer in 0..@config.device_count {
    if peer != @config.device {
      packets.push(@packet(peer, :changes(@replica.journal.last_items(1))))
    }
  }

  packets
}

// Others' changes aren't saved until the next tick, since they can be fetched again after a crash.
pub fn Node.receive(edit self, packet: Packet) -> List<Packet> {
  match packet.message {
    :changes(changes) => {
      for change in changes { @replica.receive(change) }
      []
    }
    :catch_up(version) => {
      changes = @replica.changes_since(version)
      if changes.is_empty() { [] } else { [@packet(packet.from, :changes(changes))] }
    }
  }
}

pub fn Node.tick(edit self, now: Duration) -> List<Packet> {
  // The designated node shortens keys just when one is overgrown, and no other does.
  spec is_due = old @config.device == designated
    and has_overgrown_key(old @replica.board, old @config.max_key_size)
  claim if is_due {
    @replica.journal.size == old @replica.journal.size + 1
      and @replica.journal.last() is some(change)
      and change.effect is :shorten(_)
  } else {
    identical(@replica, old @replica)
  }

  @save()
  var packets = List<Packet>()
  if @config.device == designated and @keys_checked_at != @replica.journal.size {
    if has_overgrown_key(@replica.board, @config.max_key_size) {
      packets = @act(:shorten, now) catch _ { panic("the designated node may always shorten") }
    } else {
      @keys_checked_at = @replica.journal.size
    }
  }

  if @config.device_count > 1 {
    @last_asked = @config.peer_after(@last_asked)
    packets.push(@packet(@last_asked, :catch_up(@replica.version)))
  }

  packets
}

// A key that's no longer than a fresh one isn't overgrown, or shortening would never end.
fn has_overgrown_key(board: Board, max_key_size: Int) -> Bool {
  limit = max(max_key_size, fresh_key_size(board.cards.size))
  board.cards.any((_, card) => card.key.size > limit)
}

fn Config.peer_after(self, peer: Size) -> Size {
  next = (peer + 1) % @device_count
  if next == @device { (next + 1) % @device_count } else { next }
}

fn Node.save(edit self) {
  claim saved_journal(@disk) == @replica.journal

  if @disk.checkpoint.board.translations.size < @replica.board.translations.size {
    @disk = Disk { checkpoint: @replica, later: [] }
  } else {
    saved = @disk.checkpoint.journal.size + @disk.later.size
    @disk.later.extend(@replica.journal[saved..])
  }
}

fn Node.packet(self, to: Size, take message: Message) -> Packet {
  Packet { from: @config.device, to, message }
}
