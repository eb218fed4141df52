// The terms in which a device's claims are written. None of this runs.
part of device

// ## Names: what a device says about them

spec fn probes_for(acts: [Act], service: Service) -> Bool {
  any act in acts { act is :send(:probe(sent)) and sent == service }
}

spec fn announces(acts: [Act], service: Service) -> Bool {
  any act in acts { act is :send(:announcement(sent)) and sent == service }
}

spec fn says_goodbye(acts: [Act], service: Service) -> Bool {
  any act in acts { act is :send(:goodbye(sent)) and sent == service }
}

spec fn reports_renaming(acts: [Act], service: Service) -> Bool {
  any act in acts { act is :rename(renaming) and renaming.given_up == service }
}

spec fn owed_goodbyes(offers: [Offer]) -> [Act] {
  offers.filter_map(offer => offer.goodbye_owed).map(service => Act.send(:goodbye(service)))
}

// The offer keeps its claim, and counts only the probes and announcements that are sent. From its
// first announcement, that claim is the one for which it owes a goodbye.
spec fn counts_what_is_sent(before: Offer, after: Offer, acts: [Act], now: Time) -> Bool {
  after.service == before.service
    and after.starts == before.starts
    and before.sent <= after.sent <= before.sent + 1
    and (after.sent == before.sent or before.sent >= 3 or probes_for(acts, before.service))
    and if after.sent > before.sent and after.is_in_use() {
      after.announced == now
        and after.goodbye_owed == before.service
        and announces(acts, before.service)
    } else {
      after.announced == before.announced and after.goodbye_owed == before.goodbye_owed
    }
}

spec fn Device.uses_name(self, service: Service) -> Bool {
  @is_on and any offer in @offers { offer.is_in_use() and offer.service == service }
}

// ## Names: how a device responds to a rival

// The service's own device says that it has the name, and it has the better claim.
spec fn outranks(record: Record, sender: Address, own: Service) -> Bool {
  record.service.id.device == sender and own.loses_to(record.service)
}

spec fn takes_name(packet: Packet, sender: Address, own: Service) -> Bool {
  match packet {
    :probe(rival) => own.loses_to(rival)
    :announcement(rival) => outranks(Record.fresh(rival), sender, own)
    :reply(records) => any record in records { outranks(record, sender, own) }
    :goodbye(_) | :query(_) => false
  }
}

spec fn gives_way(offer: Offer, packet: Packet, sender: Address, now: Time) -> Bool {
  now >= offer.starts and takes_name(packet, sender, offer.service)
}

spec fn has_rival(packet: Packet, own: Service) -> Bool {
  match packet {
    :probe(rival) | :announcement(rival) => own.clashes_with(rival)
    :reply(records) => any record in records { own.clashes_with(record.service) }
    :query(query) => any _, record in query.known { own.clashes_with(record.service) }
    :goodbye(_) => false
  }
}

// The offer stays as it was, except that it answers a rival to a name that's in use, if no
// announcement is doing so already.
spec fn keeps_name(before: Offer, after: Offer, acts: [Act], is_rivaled: Bool, now: Time) -> Bool {
  if is_rivaled and before.would_defend(now) {
    after.has_defended(before, now) and announces(acts, before.service)
  } else {
    after == before
  }
}

// What an offer does about its rivals. A loser moves on to a new name, and takes back the old one
// if it was in use.
spec fn responds(
  before: Offer,
  after: Offer,
  acts: [Act],
  sender: Address,
  packet: Packet,
  now: Time,
) -> Bool {
  own = before.service
  if gives_way(before, packet, sender, now) {
    after.has_given_way(before)
      and after.starts == now
      and reports_renaming(acts, own)
      and (not before.is_in_use() or says_goodbye(acts, own))
  } else {
    keeps_name(before, after, acts, has_rival(packet, own), now)
  }
}

spec fn all_respond(
  before: [Offer],
  after: [Offer],
  acts: [Act],
  sender: Address,
  packet: Packet,
  now: Time,
) -> Bool {
  after.size == before.size
    and every slot, offer in before { responds(offer, after[slot], acts, sender, packet, now) }
}

// The announcements of a service among these acts, plus the one that its offer could still send
// now.
spec fn most_defenses(service: Service, acts: [Act], offers: [Offer], now: Time) -> Int {
  acts.count(act => act is :send(:announcement(sent)) and sent == service)
    + offers.count(offer => offer.service == service and offer.would_defend(now))
}

// Nothing is sent but announcements and goodbyes, and those only for names that are in use.
spec fn Device.only_speaks_of_its_names(self, acts: [Act]) -> Bool {
  every act in acts {
    match act {
      :send(:announcement(service)) | :send(:goodbye(service)) => @uses_name(service)
      :send(_) => false
      :take_name(_) | :rename(_) | :withhold(_, _) => true
    }
  }
}

// What holds for each step of hearing a packet. It adds to the earlier acts, sends nothing but what
// concerns its names in use, and defends a name only if it could still do so before.
spec fn Device.speaks_sparingly(
  self,
  before: Device,
  acts: [Act],
  earlier: [Act],
  now: Time,
) -> Bool {
  earlier.is_prefix_of(acts)
    and (not @is_on or before.only_speaks_of_its_names(acts[earlier.size..]))
    and every service: Service {
      most_defenses(service, acts, @offers, now)
        <= most_defenses(service, earlier, before.offers, now)
    }
}

// ## Names: two rivals that hear each other

// The packet claims just this name, in any of the three ways that a device can.
spec fn is_claim_to(packet: Packet, service: Service) -> Bool {
  match packet {
    :probe(sent) | :announcement(sent) => sent == service
    :reply(records) => records.size == 1 and records[0].service == service
    :goodbye(_) | :query(_) => false
  }
}

// A claim that an offer sent, and how the offer stood when it heard its rival's.
data Side { claimed: Service, packet: Packet, sent_at: Time, offer: Offer, heard_at: Time }

// The claim went out before the rival's came in, and the offer still has it.
spec fn Side.still_claims(self) -> Bool {
  @offer.service == @claimed and @offer.starts <= @sent_at <= @heard_at
}

// The claim went out before a loss of power, and so the offer has a new rank.
spec fn Side.has_restarted(self) -> Bool {
  @sent_at <= @heard_at and @sent_at.micros() + 10_000 < @offer.starts.micros()
}

spec fn Side.hears(self, rival: Side) -> Bool {
  is_claim_to(rival.packet, rival.claimed) and @heard_at == rival.sent_at + transit
}

spec fn Side.yields_to(self, rival: Side) -> Bool {
  gives_way(@offer, rival.packet, rival.claimed.id.device, @heard_at)
}

// `Device.hear` gives up a name just when `gives_way` holds. So when two rivals hear each other,
// exactly one gives way, however far each has got with its probing.
pub proof fn both_pick_one_winner(a: Side, b: Side) {
  require a.claimed.clashes_with(b.claimed), a.hears(b), b.hears(a)
  require a.still_claims(), b.still_claims()
  claim a.yields_to(b) != b.yields_to(a)
  claim has_rival(b.packet, a.claimed) and has_rival(a.packet, b.claimed)
}

pub proof fn a_restart_never_makes_both_lose(a: Side, b: Side) {
  require a.hears(b), b.hears(a), a.has_restarted(), b.sent_at <= b.heard_at
  claim not (a.yields_to(b) and b.yields_to(a))
}

// ## Answers

// A record that the device could give an asker now: a name that it uses, with its full lifetime, or
// a relay's copy, with just the lifetime that's left, if that's at least half.
spec fn Device.can_give(self, record: Record, now: Time) -> Bool {
  (@uses_name(record.service) and record.left == record.service.lifetime)
    or (@overheard.has_copy(record, now) and stands_in_for(record, record.service))
}

spec fn replies_with(acts: [Act], record: Record) -> Bool {
  any act in acts { act is :send(:reply(records)) and records.has(record) }
}

spec fn has_stand_in(packet: Packet, service: Service) -> Bool {
  match packet {
    :announcement(announced) => stands_in_for(Record.fresh(announced), service)
    :reply(records) => any record in records { stands_in_for(record, service) }
    :probe(_) | :goodbye(_) | :query(_) => false
  }
}

// Each answer that it owed for one of its own services is still owed, or else wasn't firm, and is
// remembered as left to a relay.
spec fn Device.only_leaves_to_relay(self, before: Device) -> Bool {
  every debt in before.responder.owed {
    debt.service.id.device != @address
      or @responder.owed.has(debt)
      or (not debt.is_firm and @responder.left_to_relay.has(debt))
  }
}

// ## Pickers and copies

spec fn asks_for(acts: [Act], kind: Str) -> Bool {
  any act in acts { act is :send(:query(query)) and query.kind == kind }
}

spec fn Device.puts_off_no_query(self, before: Device) -> Bool {
  @pickers.size == before.pickers.size and every at, picker in @pickers {
    picker.kind == before.pickers[at].kind and picker.deadline() <= before.pickers[at].deadline()
  }
}

spec fn records_in(packet: Packet) -> [Record] {
  match packet {
    :announcement(service) => [Record.fresh(service)]
    :reply(records) => records
    :probe(_) | :goodbye(_) | :query(_) => []
  }
}

// Of the copies that its pickers show and that it relays, none lasts longer than it did before,
// except as one of these records says.
spec fn Device.is_renewed_only_by(self, before: Device, records: [Record], now: Time) -> Bool {
  @overheard.is_renewed_only_by(before.overheard, records, now)
    and @pickers.size == before.pickers.size
    and every at, picker in @pickers {
      picker.cache.is_renewed_only_by(before.pickers[at].cache, records, now)
    }
}

// ## All that a device may send when it's woken

// No record that's sent says more than the device knows, and no name is used before its probing
// ends.
spec fn Device.may_send(self, packet: Packet, now: Time) -> Bool {
  match packet {
    :announcement(service) => @uses_name(service)
    :reply(records) => every record in records { @can_give(record, now) }
    :query(query) => any picker in @pickers {
      every _, record in query.known { picker.cache.has_copy(record, now) }
    }
    :probe(_) => true
    :goodbye(_) => false
  }
}

spec fn Device.may_do(self, acts: [Act], now: Time) -> Bool {
  every act in acts { act is not :send(packet) or @may_send(packet, now) }
}
