// A simulated network that loses packets and delays them, so that some overtake others.
import random
import ./nodes { Packet }

// Something has to get through, or devices could never catch up.
pub type LossPercent = Int where 0 <= it <= 99, "must be from 0 to 99"

pub type Delay = Duration where it >= 0s

pub data Conditions { loss: LossPercent, max_delay: Delay }

pub data Flight { arrival: Duration, number: Size, packet: Packet }

pub type Network {
  conditions: Conditions,
  rng: random.Rng,
  in_flight: Heap<Flight>,
  pub readonly sent: Size = 0,
  pub readonly lost: Size = 0,
}

pub fn Network.new(conditions: Conditions, take rng: random.Rng) -> Network {
  Network { conditions, rng, in_flight: Heap() }
}

pub fn Network.send(edit self, take packet: Packet, now: Duration) {
  @sent += 1
  if @rng.below(100) < @conditions.loss {
    @lost += 1
    return
  }

  delay = @rng.between(0, @conditions.max_delay.micros()) * 1us
  @in_flight.push(Flight { arrival: now + delay, number: @sent, packet }, arrives_first)
}

// Takes the next packet off the network, if it arrives by this time.
pub fn Network.next_arrival(edit self, until: Duration) -> Flight? {
  next = try @in_flight.peek()
  if next.arrival <= until { @in_flight.pop(arrives_first) } else { none }
}

fn arrives_first(a: Flight, b: Flight) -> Bool { (a.arrival, a.number) < (b.arrival, b.number) }

test "about the given share is lost, and the rest arrives in time but out of order" {
  var network = Network(Conditions { loss: 30, max_delay: 1s }, random.new(1))
  for _ in 0..1000 {
    network.send(Packet { from: 0, to: 1, message: :changes([]) }, 5s)
  }

  expect network.next_arrival(4.999s) is none

  var flights = List<Flight>()
  while network.next_arrival(6s) is some(flight) { flights.push(flight) }
  expect 250 < network.lost < 350 and flights.size == 1000 - network.lost
  expect flights.map(flight => flight.arrival).is_sorted()
  expect not flights.map(flight => flight.number).is_sorted()
}
