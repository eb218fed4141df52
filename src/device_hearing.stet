// What a device does with a packet. One packet can bear on three things: the device's names, the
// answers that it owes, and its copies of services.
part of device

pub fn Device.hear(edit self, sender: Address, packet: Packet, now: Time) -> List<Act> {
  require @is_on
  claim @is_on

  // Every offer responds to its rivals, in whatever kind of packet they come.
  claim all_respond(old @offers, @offers, result, sender, packet, now)

  // A copy lasts only as long as its packet says, counted from the sending.
  claim @is_renewed_only_by(old self, records_in(packet), now)

  claim @puts_off_no_query(old self)

  // All that it sends at once is about the names that it was using.
  claim (old self).only_speaks_of_its_names(result)

  // However many rivals a packet has, a name is defended at most once, and not at all while an
  // announcement of it is on its way.
  claim every service: Service {
    most_defenses(service, result, @offers, now) <= most_defenses(service, [], old @offers, now)
  }

  // A query leaves each answer owed, unless the asker's copy stands in for it. The debt is firm if
  // the one before was left to a relay, or still could be.
  claim if packet is :query(query) {
    every record: Record {
      if (old self).can_give(record, now) and record.service.kind == query.kind {
        is_firm = (old @responder).must_be_firm(sender, record.service)
        @responder.owed.has(Debt { asker: sender, service: record.service, is_firm })
          or (is_listed(query.known, record.service) and not old @responder.answers_all)
      }
    }
  }

  // The reply is due within 120 ms of the first query, and no later packet puts it off.
  claim if (old @responder.owed).is_empty() {
    @responder.owed.is_empty() or @responder.due <= now + 120ms
  } else {
    @responder.due == old @responder.due
  }

  // No packet cancels an answer that's owed, unless it has a record that stands in for it.
  claim every debt in old @responder.owed {
    @responder.owed.has(debt) or has_stand_in(packet, debt.service)
  }

  // With `answers_all`, no packet cancels one at all.
  claim if old @responder.answers_all {
    every debt in old @responder.owed { @responder.owed.has(debt) }
  }

  // Another device never cancels a firm answer for one of this device's services. Any other that it
  // cancels is remembered until the asker's next query of that kind.
  claim sender == @address or @only_leaves_to_relay(old self)
  claim every debt in old @responder.left_to_relay {
    @responder.left_to_relay.has(debt)
      or (packet is :query(query) and sender == debt.asker and query.kind == debt.service.kind)
  }

  var acts = List<Act>()
  match packet {
    :probe(service) => @hear_claim(service, now, edit acts)
    :announcement(service) => @hear_record(sender, Record.fresh(service), now, edit acts)
    :reply(records) => for at, record in records {
      invariant all_respond(old @offers, @offers, acts, sender, :reply(records[..at]), now)
      invariant (old self).only_speaks_of_its_names(acts)

      @hear_record(sender, record, now, edit acts)
    }
    :goodbye(service) => @hear_goodbye(service, now)
    :query(query) => {
      @hear_listed_claims(query, now, edit acts)
      @hear_query(sender, query, now, edit acts)
    }
  }

  acts
}

fn Device.hear_record(edit self, sender: Address, record: Record, now: Time, edit acts: List<Act>) {
  claim @speaks_sparingly(old self, acts, old acts, now)
  claim all_respond(old @offers, @offers, acts, sender, :reply([record]), now)
  claim @is_renewed_only_by(old self, [record], now)
  claim @puts_off_no_query(old self)
  claim every debt in old @responder.owed {
    @responder.owed.has(debt) or stands_in_for(record, debt.service)
  }

  claim if old @responder.answers_all { @responder == old @responder }
  claim sender == @address or @only_leaves_to_relay(old self)
  claim (old @responder.left_to_relay).is_prefix_of(@responder.left_to_relay)

  @settle_names(sender, record.service, now, edit acts)
  @drop_debts(sender, record, now, edit acts)
  @keep_copy(record, now)  // This comes last, since `drop_debts` goes by the copy that it had.
}

// ## Names

fn Device.settle_names(
  edit self,
  sender: Address,
  rival: Service,
  now: Time,
  edit acts: List<Act>,
) {
  if sender == rival.id.device {
    @hear_claim(rival, now, edit acts)
  } else {
    @hear_relayed_claim(rival, now, edit acts)
  }
}

// The rival's own device is speaking, so an offer with the worse claim gives way.
fn Device.hear_claim(edit self, rival: Service, now: Time, edit acts: List<Act>) {
  claim @speaks_sparingly(old self, acts, old acts, now)
  claim all_respond(old @offers, @offers, acts, rival.id.device, :probe(rival), now)

  for edit offer in @offers {
    invariant if @is_on { (old self).only_speaks_of_its_names(acts[(old acts).size..]) }

    match offer.hear_claim(rival, now, edit @rng) {
      :no_clash => {}
      :kept => if offer.defend(now) is some(packet) { acts.push(:send(packet)) }
      :lost(loss) => {
        new_name = offer.service.name.text
        acts.push(:rename(Renaming { given_up: loss.given_up, new_name, winner: rival.id.device }))
        if loss.goodbye is some(goodbye) { acts.push(:send(goodbye)) }
      }
    }
  }
}

// A claim that's passed on, in a relay's reply or a picker's query, may be from a device that has
// gone, so nobody yields to one. Speaking up settles the clash if the rival is still there.
fn Device.hear_relayed_claim(edit self, rival: Service, now: Time, edit acts: List<Act>) {
  claim @speaks_sparingly(old self, acts, old acts, now)
  claim @offers.size == (old @offers).size
  claim every slot, before in old @offers {
    keeps_name(before, @offers[slot], acts, before.service.clashes_with(rival), now)
  }

  for edit offer in @offers {
    if not offer.service.clashes_with(rival) { continue }
    if offer.defend(now) is some(packet) { acts.push(:send(packet)) }
  }
}

// A picker that knows both rivals gives neither a reason to reply, so this is how they meet.
fn Device.hear_listed_claims(edit self, query: Query, now: Time, edit acts: List<Act>) {
  claim @speaks_sparingly(old self, acts, old acts, now)
  claim @offers.size == (old @offers).size
  claim every slot, before in old @offers {
    keeps_name(before, @offers[slot], acts, has_rival(:query(query), before.service), now)
  }

  for _, record in query.known {
    invariant @offers.size == (old @offers).size
    invariant every slot, before in old @offers {
      keeps_name(
        before,
        @offers[slot],
        acts,
        any id, listed in query.known {
          not _rest.has(id) and before.service.clashes_with(listed.service)
        },
        now,
      )
    }

    @hear_relayed_claim(record.service, now, edit acts)
  }
}

// ## Answers

// The wait keeps devices from all replying at once, and lets one reply serve several askers.
const shortest_wait_ms = 20
const longest_wait_ms = 120

// A relay's is short enough that the others hear its reply before they would send their own.
const shortest_relay_wait_ms = 1
const longest_relay_wait_ms = 14

fn Device.hear_query(edit self, asker: Address, query: Query, now: Time, edit acts: List<Act>) {
  answers =
    @answers(now).map(record => record.service).filter(service => service.kind == query.kind)
  if answers.is_empty() { return }

  wait_ms = if @is_relay {
    @rng.between(shortest_relay_wait_ms, longest_relay_wait_ms)
  } else {
    @rng.between(shortest_wait_ms, longest_wait_ms)
  }

  withheld = @responder.hear_query(asker, query, answers, now + wait_ms * 1ms)
  note_withheld(:asker_knows, withheld, edit acts)
}

// Withholds the answers that this record has made needless.
fn Device.drop_debts(edit self, sender: Address, record: Record, now: Time, edit acts: List<Act>) {
  is_relayed_for_it = record.service.id.device == @address and sender != @address
  dropped_count = if is_relayed_for_it {
    @responder.leave_to_relay(record)
  } else {
    @responder.overhear(record)
  }

  // Since the query, the name may have been given up, or a relay's copy may have grown too old. An
  // answer that couldn't have been sent doesn't count as withheld.
  if dropped_count > 0 and @can_answer_for(record.service, now) {
    note_withheld(:other_reply, List.filled(dropped_count, record.service.id), edit acts)
  }
}

// ## Copies

fn Device.relays_for(self, service: Service) -> Bool { @is_relay and service.id.device != @address }

fn Device.keep_copy(edit self, record: Record, now: Time) {
  if @relays_for(record.service) { @overheard.hear(record, now) }
  for edit picker in @pickers { picker.hear(record, now) }
}

fn Device.hear_goodbye(edit self, service: Service, now: Time) {
  if @relays_for(service) { @overheard.hear_goodbye(service, now) }
  for edit picker in @pickers { picker.hear_goodbye(service, now) }
}
