import ./helpers { add, outline }

fn new_node(device: Size, max_key_size: Size = 12) -> Node {
  config = Config { device, device_count: 3, max_key_size }
  Node.start(config, Disk(config))
}

fn Node.after_crash(self) -> Node { Node.start(@config, @disk) }

fn Node.hear(edit self, packets: [Packet]) -> List<Packet> {
  var replies = List<Packet>()
  for packet in packets {
    if packet.to == @config.device { replies += @receive(packet) }
  }

  replies
}

test "a node asks each peer in turn" {
  var ann = new_node(1)
  for peer in [2, 0, 2, 0] { expect ann.tick(1s).map(packet => packet.to) == [peer] }
}

test "a lost announcement is made up for, even by a node that didn't make the change" {
  var office = new_node(0), ann = new_node(1), bob = new_node(2)
  _ = bob.hear(office.act(:add_column("todo"), 0s))
  _ = ann.hear(bob.hear(ann.tick(1s)))
  expect outline(ann.replica.board) == "todo[] unsorted[]"
}

test "a crash loses what was heard since the last tick, but never what was done" {
  var office = new_node(0), ann = new_node(1)
  _ = ann.hear(office.act(:add_column("todo"), 0s))
  expect outline(ann.after_crash().replica.board) == "unsorted[]"

  _ = ann.act(add("a", "todo"), 1s)
  _ = ann.hear(office.act(:add_column("done"), 2s))
  expect outline(ann.after_crash().replica.board) == "todo[a] unsorted[]"

  _ = ann.tick(3s)
  expect ann.after_crash().replica == ann.replica
}

test "only the designated node shortens keys, and only when one is over the limit" {
  device = each(0, 1)
  limit = each(0, 1, 2)
  var node = new_node(device, limit)
  _ = node.act(add("a", "unsorted"), 0s)
  expect node.replica.board.cards["a"].key.size == 2
  for second in 1..=3 { _ = node.tick(second * 1s) }
  expect node.replica.board.translations.size == if device == 0 and limit < 2 { 1 } else { 0 }
}

test "a restart replays only what came after the last shortening" {
  var office = new_node(0)
  for action in [add("a", "unsorted"), :shorten, add("b", "unsorted")] {
    _ = office.act(action, 0s)
  }

  expect office.disk.later.size == 1 and office.after_crash().replica == office.replica
}
