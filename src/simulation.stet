// Runs several nodes on the simulated network and one simulated clock. A seed repeats a run
// exactly.
import random
import ./actions { Action }
import ./network { Conditions, Network }
import ./nodes { Config, Disk, Node, Packet, tick_interval }

// An action takes a moment, so that of two actions one is always the later.
const action_time = 1ms

pub data Settings { seed: Int, conditions: Conditions, max_key_size: Int }

pub type State = running(Node) | crashed(Disk)

pub data Device { name: Text, config: Config, state: State, is_online: Bool = true }

pub type Event = offline | online | crash | restart

// An action was asked of a device that has crashed.
pub data IsDown {}

pub type Simulation {
  pub readonly devices: List<Device>,
  pub readonly network: Network,
  pub readonly now: Duration = 0s,
  pub readonly crashes: Size = 0,
  next_tick: Duration = tick_interval,
}

// The first device is the designated one.
pub fn Simulation.new(names: [Text], settings: Settings) -> Simulation {
  devices = List.filled_by(names.size, device => {
    config = Config { device, device_count: names.size, max_key_size: settings.max_key_size }
    Device { name: names[device], config, state: :running(Node.start(config, Disk(config))) }
  })

  Simulation { devices, network: Network(settings.conditions, random.stream(settings.seed, 0)) }
}

pub fn Device.node(self) -> read Node? {
  if @state is :running(node) { node } else { none }
}

// Fails with IsDown, or with the node's Refusal.
pub fn Simulation.act(edit self, device: Size, action: Action) {
  :running(node) = edit @devices[device].state else fail IsDown {}
  packets = node.act(action, @now)
  @send(packets)
  @wait(action_time)
}

// Restarting a device that's running crashes it first.
pub fn Simulation.trigger(edit self, index: Size, event: Event) {
  edit device = @devices[index]
  if event is :crash | :restart and device.state is :running(node) {
    device.state = :crashed(node.disk)
    @crashes += 1
  }

  match event {
    :offline => device.is_online = false
    :online => device.is_online = true
    :crash => {}
    :restart => if device.state is :crashed(disk) {
      device.state = :running(Node.start(device.config, disk))
    }
  }
}

pub fn Simulation.wait(edit self, time: Duration) {
  require time >= 0s

  end = @now + time
  while @next_tick <= end { @run_to_next_tick() }
  @deliver_until(end)
}

// Lets time pass until the devices that are running and online have all applied and saved the same
// changes, and no shortening is due among them.
pub fn Simulation.sync(edit self) {
  @run_to_next_tick()
  while not @is_settled() { @run_to_next_tick() }
}

// A tick shortens keys at once if that's due, so after one, it's enough to compare versions.
fn Simulation.is_settled(self) -> Bool {
  versions = @devices.filter_map(device => {
    if device.is_online and device.node() is some(node) { copy node.replica.version } else { none }
  })

  versions.all(version => version == versions[0])
}

fn Simulation.run_to_next_tick(edit self) {
  @deliver_until(@next_tick)
  for device in 0..@devices.size {
    :running(node) = edit @devices[device].state else continue
    packets = node.tick(@now)
    @send(packets)
  }

  @next_tick += tick_interval
}

fn Simulation.deliver_until(edit self, end: Duration) {
  while @network.next_arrival(end) is some(flight) {
    @now = flight.arrival
    if not @is_connected(flight.packet) { continue }
    :running(node) = edit @devices[flight.packet.to].state else continue
    replies = node.receive(flight.packet)
    @send(replies)
  }

  @now = end
}

fn Simulation.send(edit self, take packets: List<Packet>) {
  for packet in take packets {
    if @is_connected(packet) { @network.send(packet, @now) }
  }
}

// Both ends have to be online when a packet leaves, and when it arrives.
fn Simulation.is_connected(self, packet: Packet) -> Bool {
  @devices[packet.from].is_online and @devices[packet.to].is_online
}
