// The answers that one device owes, since it was last plugged in.
import ../packet { Record }
import ../service { Address, Service, Time }
import ./terms { is_older_rival }

// An answer that the device has yet to give.
pub data Wanted {
  service: Service,
  asker: Address,
  query_number: Int,  // among those of its kind that the device has heard from this asker
  asked: Time,
  is_second_chance: Bool,
}

pub type Debts {
  pub readonly owed: List<Wanted> = [],
  // With --answer-all, a relay may still pay these, if its copy is renewed before its wait is over.
  lapsed: List<Wanted> = [],
  query_counts: Map<(Address, Text), Int> = Map(),  // by asker and kind
  // Its own answers that it has left to a relay, each with the number of the query that wanted it.
  left_to_relay: Set<(Address, Service, Int)> = Set(),
  // The number of the query that was next to come when it last left an answer to a relay.
  second_chances: Map<(Address, Service), Int> = Map(),
}

pub fn Debts.new() -> Debts { Debts {} }

pub fn Debts.count_query(edit self, asker: Address, kind: Str) {
  @query_counts.increment((asker, kind))
}

// The asker's latest query needs this service.
pub fn Debts.owe(edit self, asker: Address, service: Service, now: Time) {
  query_number = @query_counts[(asker, service.kind)]
  is_second_chance = @second_chances.get((asker, service)) == query_number
    or @owed.any(
      debt => debt.asker == asker and debt.service == service and not debt.is_second_chance
    )
  @owed.push(Wanted { service, asker, query_number, asked: now, is_second_chance })
}

// Returns how many askers were waiting for the service.
pub fn Debts.settle(edit self, service: Service) -> Int {
  count = @owed.count(debt => debt.service == service)
  @owed.retain(debt => debt.service != service)
  count
}

// Returns how many askers the device leaves to a relay that has answered for its own service.
pub fn Debts.leave_to_relay(edit self, service: Service) -> Int {
  left = @owed.filter(debt => debt.service == service and not debt.is_second_chance)
  for debt in left {
    // Whatever the rule, this mustn't happen to two queries running.
    expect not @left_to_relay.has((debt.asker, service, debt.query_number - 1))
    @left_to_relay.add((debt.asker, service, debt.query_number))
    @second_chances[(debt.asker, service)] = @query_counts[(debt.asker, service.kind)] + 1
  }

  @owed.retain(debt => not left.has(debt))
  left.size
}

// A name is lost as its rival is heard, so a later record of the same packet has no answer to save.
pub fn Debts.drop_outranked(edit self, address: Address, rival: Service) {
  @owed.retain(debt => debt.service.id.device != address or not is_older_rival(rival, debt.service))
}

// Forgets the debts that the device can no longer pay, which are neither sent nor saved.
pub fn Debts.drop_lapsed(edit self, answers: [Record], answers_all: Bool) {
  lapsed = @owed.filter(debt => not answers.any(answer => answer.service == debt.service))
  @owed.retain(debt => not lapsed.has(debt))
  if answers_all { @lapsed.append(lapsed) }
}

// A relay's longest wait is over for these, so it can't pay them after all.
pub fn Debts.forget_lapsed(edit self, now: Time) {
  @lapsed.retain(debt => now <= debt.asked + 14ms)
}

// Returns how many askers a reply's record serves. No event shows whether the wait for a lapsed
// debt ended while the copy was too old, so there the device's own count is taken, within bounds.
pub fn Debts.pay(edit self, service: Service, reported_count: Int) -> Int {
  owed_count = @settle(service)
  lapsed_count = @lapsed.count(debt => debt.service == service)
  if lapsed_count == 0 { return owed_count }
  expect owed_count <= reported_count <= owed_count + lapsed_count
  reported_count
}

pub fn Debts.end_reply(edit self) {
  expect @owed.is_empty()
  @lapsed.clear()
}
