// What a run is given: the devices, what happens to them, and which packets are lost.
import ./device { Setup }
import ./service { Address, Time }

// A position in `Scenario.networks`.
pub type NetworkId = Size

pub type Percent = Int where 0 <= it <= 100

pub data Member { name: Text, network: NetworkId, starts_on: Bool, setup: Setup = Setup {} }

pub type Action =
  | plug_in(Address)
  | unplug(Address)
  | shut_down(Address)
  | rescan(Address)
  | join(NetworkId, NetworkId)

pub data Step { at: Time, action: Action }

// Each packet that this matches has this chance of being missed, separately for each receiver.
pub data LossRule {
  percent: Percent,
  sender: Address? = none,
  receiver: Address? = none,
  period: (Time, Time)? = none,  // includes its start but not its end
}

pub fn LossRule.matches(self, sender: Address, receiver: Address, now: Time) -> Bool {
  if @period is some((start, end)) and not (start <= now < end) { return false }
  (@sender else sender) == sender and (@receiver else receiver) == receiver
}

pub data Scenario {
  networks: List<Text>,
  members: List<Member>,
  steps: List<Step>,  // in order of time, and all before the end
  losses: List<LossRule>,
  end: Time,
}
