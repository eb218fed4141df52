// The auditor's own model of the network, which says who should hear each packet and when. It's
// written from README.md and NOTES.md, and calls none of the network's code.
import ./network { Delivery }
import ./packet { Packet }
import ./scenario { Action, Scenario }
import ./service { Address, Time }

pub type Wiring {
  scenario: Scenario,
  pub readonly is_on: List<Bool>,
  neighbors: Set<(Address, Address)>,  // every pair of devices on one network, both ways round
  in_flight: List<(Time, Address, Packet)> = [],  // each with when it should arrive
  steps_seen: Size = 0,
}

pub fn Wiring.new(scenario: Scenario) -> Wiring {
  var neighbors = Set<(Address, Address)>()
  for a, first in scenario.members {
    for b, second in scenario.members {
      if first.network == second.network { neighbors.add((a, b)) }
    }
  }

  Wiring { scenario, is_on: scenario.members.map(member => member.starts_on), neighbors }
}

pub fn Wiring.reaches(self, a: Address, b: Address) -> Bool { @neighbors.has((a, b)) }

// No step and no packet that was due by this time has been left out.
pub fn Wiring.check_done_by(self, now: Time) {
  expect @in_flight.all(((arrives, _, _)) => now < arrives)
  expect @scenario.steps[@steps_seen..].all(step => now < step.at)
}

pub fn Wiring.watch_step(edit self, action: Action, now: Time) {
  step = @scenario.steps[@steps_seen]
  expect step.action == action and step.at == now
  @steps_seen += 1
  match action {
    :plug_in(address) => @is_on[address] = true
    :unplug(address) | :shut_down(address) => @is_on[address] = false
    :rescan(_) => {}
    :join(first, second) => {
      joined = @neighbors.keys().filter_map(((a, b)) => {
        network = @scenario.members[a].network
        if network == first or network == second { b } else { none }
      })

      for a in joined {
        for b in joined { @neighbors.add((a, b)) }
      }
    }
  }
}

pub fn Wiring.watch_send(edit self, sender: Address, packet: Packet, now: Time) {
  @in_flight.push((now + 5ms, sender, packet))
}

// The highest chance, in percent, that any `lose` line gives this packet.
fn Wiring.worst_loss(self, sender: Address, receiver: Address, now: Time) -> Int {
  if sender == receiver { return 0 }
  rules = @scenario.losses.filter(rule => {
    (rule.sender is none or rule.sender == sender)
      and (rule.receiver is none or rule.receiver == receiver)
      and (rule.period is not some(period) or period.0 <= now < period.1)
  })

  rules.map(rule => Int(rule.percent)).max() else 0
}

// Only chance is left to the network: whether a loss between 0% and 100% takes this packet.
pub fn Wiring.watch_arrival(edit self, delivery: Delivery, now: Time) {
  expect @scenario.steps[@steps_seen..].all(step => now < step.at)
  expect @in_flight.first() == (now, delivery.sender, delivery.packet)
  _ = @in_flight.remove(0)

  var in_range = List<Address>()
  for receiver, is_on in @is_on {
    if is_on and @reaches(delivery.sender, receiver) { in_range.push(receiver) }
  }

  expect (delivery.heard_by + delivery.missed_by).sorted() == in_range
  expect delivery.heard_by.all(receiver => @worst_loss(delivery.sender, receiver, now) < 100)
  expect delivery.missed_by.all(receiver => @worst_loss(delivery.sender, receiver, now) > 0)
}
