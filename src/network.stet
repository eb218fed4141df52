// The simulated networks: which devices can hear each other, and the packets on their way.
import random { Rng }
import ./packet { Packet, transit }
import ./scenario { LossRule, NetworkId, Scenario }
import ./service { Address, Time }

type Flight { arrives: Time, sender: Address, packet: Packet }

// A packet that has arrived. Devices that are off, or on another network, are in neither list.
pub data Delivery {
  sender: Address,
  packet: Packet,
  heard_by: List<Address>,
  missed_by: List<Address>,
}

pub type Network {
  homes: List<NetworkId>,   // for each device
  groups: List<NetworkId>,  // for each network, the one that stands for all that it's joined to
  losses: List<LossRule>,
  flights: Deque<Flight>,  // in order of arrival, since every packet takes the same time
  rng: Rng,
}

pub fn Network.new(scenario: Scenario, rng: Rng) -> Network {
  Network {
    homes: scenario.members.map(member => member.network),
    groups: List.filled_by(scenario.networks.size, network => network),
    losses: scenario.losses,
    flights: Deque(),
    rng,
  }
}

pub fn Network.join(edit self, first: NetworkId, second: NetworkId) {
  kept = @groups[first]
  merged = @groups[second]
  for edit group in @groups {
    if group == merged { group = kept }
  }
}

pub fn Network.connects(self, a: Address, b: Address) -> Bool {
  @groups[@homes[a]] == @groups[@homes[b]]
}

// For each device, how many of the scenario's networks make up the one that it's on.
pub fn Network.sizes(self) -> List<Int> {
  var counts = List.filled(@groups.size, 0)
  for group in @groups { counts[group] += 1 }
  @homes.map(home => counts[@groups[home]])
}

pub fn Network.send(edit self, sender: Address, take packet: Packet, now: Time) {
  @flights.push_back(Flight { arrives: now + transit, sender, packet })
}

pub fn Network.next_due(self) -> Time? { @flights.first()?.arrives }

// Returns the next packet, if it has arrived, and decides who hears it.
pub fn Network.deliver(edit self, now: Time, is_on: fn(Address) -> Bool) -> Delivery? {
  if now < try @next_due() { return none }
  Flight { sender, packet, .. } = try @flights.pop_front()
  var delivery = Delivery { sender, packet, heard_by: [], missed_by: [] }
  for receiver in 0..@homes.size {
    if not (is_on(receiver) and @connects(sender, receiver)) { continue }
    if @loses(sender, receiver, now) {
      delivery.missed_by.push(receiver)
    } else {
      delivery.heard_by.push(receiver)
    }
  }

  delivery
}

fn Network.loses(edit self, sender: Address, receiver: Address, now: Time) -> Bool {
  if sender == receiver { return false }  // A device's own copy never leaves it.

  for rule in @losses {
    if rule.matches(sender, receiver, now) and @rng.below(100) < rule.percent { return true }
  }

  false
}
