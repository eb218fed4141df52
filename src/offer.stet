// How a device gets a name for one of its services: it probes, announces, and then defends the name
// or gives it up.
import random { Rng }
import ./packet { Packet, transit }
import ./service { Name, Service, ServiceId, Time }

// When each packet of a claim is due, counted from the first: three probes and two announcements.
const schedule: [Duration; 5] = [0ms, 250ms, 500ms, 750ms, 1750ms]
const probe_count = 3

type PacketCount = Int where 0 <= it <= 5

pub type Offer {
  pub readonly service: Service,
  pub readonly wanted: Text,           // the name that the user chose
  pub readonly attempt: Int = 1,       // the number after the name, which isn't shown while it's 1
  pub readonly sent: PacketCount = 0,  // how much of the schedule is done
  pub readonly starts: Time = 0s,      // until then, it neither claims its name nor gives it up
  pub readonly announced: Time = 0s,   // when the name was last announced, if it's in use
  // The last claim that it used, until it says goodbye for that. Others may still believe in it
  // after a restart or a renaming has given `service` a new one.
  pub readonly goodbye_owed: Service? = none,
}
  claim @attempt >= 1 and @service.name.text == numbered(@wanted, @attempt)
  claim @starts <= @service.since
  claim @sent <= probe_count or @goodbye_owed == @service

spec fn numbered(wanted: [u8], attempt: Int) -> [u8] {
  if attempt == 1 { wanted } else { wanted + " (" + signed_decimal(attempt) + ")" }
}

// The same service has moved on to a later number, and hasn't begun to probe for that name. If it
// lost a name that it was only probing for, it still owes any earlier goodbye.
pub spec fn Offer.has_given_way(self, before: Offer) -> Bool {
  @service.id == before.service.id
    and @service.kind == before.service.kind
    and @service.lifetime == before.service.lifetime
    and @wanted == before.wanted
    and @attempt > before.attempt
    and @sent == 0
    and @goodbye_owed == if before.is_in_use() { none } else { before.goodbye_owed }
}

// However often it loses, an offer never comes back to a name that it has given up.
pub proof fn a_loser_has_a_new_name(before: Offer, after: Offer) {
  require after.has_given_way(before)
  claim after.service.name.text != before.service.name.text
}

// What an offer makes of another service's claim.
pub type Verdict = no_clash | kept | lost(Loss)

// There's no goodbye to send for a name that was only being probed for.
pub data Loss { given_up: Service, goodbye: Packet? }

// The offer does nothing useful until `start` is called.
pub fn Offer.new(id: ServiceId, kind: Str, name: Str, lifetime: Duration) -> Offer {
  Offer { service: Service { id, since: 0s, kind, name: Name(name), lifetime }, wanted: name }
}

// Claims the current name afresh. The random wait spreads out devices that start together.
pub fn Offer.start(edit self, at: Time, edit rng: Rng) {
  claim @sent == 0 and @starts == at

  @starts = at
  @service.since = at + rng.below(250) * 1ms
  @sent = 0
}

// Whether the probing is over, so that the device may answer under this name.
pub fn Offer.is_in_use(self) -> Bool {
  claim result == (@sent >= 4)  // three probes, and the first announcement

  @sent > probe_count
}

pub fn Offer.next_due(self) -> Time? { @service.since + try schedule.get(@sent) }

// Returns the next probe or announcement, if it's due.
pub fn Offer.wake(edit self, now: Time) -> Packet? {
  claim @service == old @service and @starts == old @starts
  claim if result is not none { now >= @starts }
  claim @announced == if result is some(:announcement(_)) { now } else { old @announced }
  claim @goodbye_owed == if result is some(:announcement(_)) { @service } else { old @goodbye_owed }

  // Only a probe that's sent counts toward the three that come before the name is used.
  claim @sent == old @sent + if result is none { 0 } else { 1 }
  claim if result is some(packet) {
    if old @sent < 3 {
      packet == :probe(@service) and not @is_in_use()
    } else {
      packet == :announcement(@service) and now >= @service.since + 750ms
    }
  }

  if now < try @next_due() { return none }
  @sent += 1
  if @sent <= probe_count { return :probe(@service) }
  @goodbye_owed = @service
  @announced = now
  :announcement(@service)
}

// Stops using the name, and returns the goodbye to send, if one is owed.
pub fn Offer.withdraw(edit self) -> Packet? {
  @sent = 0
  :goodbye(try @goodbye_owed.take())
}

// The name is in use, and its last announcement arrived before now.
pub spec fn Offer.would_defend(self, now: Time) -> Bool { @is_in_use() and @announced + 5ms < now }

pub spec fn Offer.has_defended(self, before: Offer, now: Time) -> Bool {
  self == Offer { ..before, announced: now }
}

// Answers a rival. An announcement that's still on its way, or arrives just now, answers it
// already, and repeating that would make rivals set each other off. A name that's still being
// probed for is about to be heard anyway.
pub fn Offer.defend(edit self, now: Time) -> Packet? {
  claim if (old self).would_defend(now) {
    result == :announcement(@service) and @has_defended(old self, now)
  } else {
    result is none and self == old self
  }

  if not @is_in_use() or now <= @announced + transit { return none }
  @announced = now
  :announcement(@service)
}

// The loser starts to probe for "Name (2)", then "Name (3)", and so on.
pub fn Offer.hear_claim(edit self, rival: Service, now: Time, edit rng: Rng) -> Verdict {
  claim (result is :no_clash) == not (old @service).clashes_with(rival)
  claim (result is :lost(_)) == ((old @service).loses_to(rival) and now >= old @starts)
  claim if result is :lost(loss) {
    loss.given_up == old @service
      and loss.goodbye == (if (old self).is_in_use() { Packet.goodbye(old @service) } else { none })
      and @has_given_way(old self)
      and @attempt == old @attempt + 1
      and @starts == now
  } else {
    self == old self
  }

  if not @service.clashes_with(rival) { return :no_clash }
  if @service.beats(rival) or now < @starts { return :kept }

  goodbye = if @is_in_use() { @withdraw() } else { none }
  loss = Loss { given_up: @service, goodbye }
  @attempt += 1
  @service.name = Name("{@wanted} ({@attempt})")
  @start(now, edit rng)
  :lost(loss)
}
