// How a device gets a name for one of its services: it probes, announces, and then defends the name
// or gives it up.
import random { Rng }
import ./packet { Packet }
import ./service { Name, Service, ServiceId, Time }

// When each packet of a claim is due, counted from the first: three probes and two announcements.
const schedule: [Duration; 5] = [0ms, 250ms, 500ms, 750ms, 1750ms]
const probe_count = 3

type PacketCount = Int where 0 <= it <= 5

pub type Offer {
  pub readonly service: Service,
  wanted: Text,           // the name that the user chose
  attempt: Int = 1,       // the number after the name, which isn't shown while it's 1
  sent: PacketCount = 0,  // how much of the schedule is done
}

// What an offer makes of another service's claim.
pub type Verdict = no_clash | won | lost(Loss)

pub data Loss { given_up: Service, was_in_use: Bool }

// The offer does nothing useful until `start` is called.
pub fn Offer.new(id: ServiceId, kind: Str, name: Str, lifetime: Duration) -> Offer {
  Offer { service: Service { id, since: 0s, kind, name: Name(name), lifetime }, wanted: name }
}

// Claims the current name afresh. The random wait spreads out devices that start together.
pub fn Offer.start(edit self, now: Time, edit rng: Rng) {
  claim @sent == 0

  @service.since = now + rng.below(250) * 1ms
  @sent = 0
}

// Whether the probing is over, so that the device may answer under this name.
pub fn Offer.is_in_use(self) -> Bool { @sent > probe_count }

pub fn Offer.next_due(self) -> Time? { @service.since + try schedule.get(@sent) }

// Returns the next probe or announcement, if it's due.
pub fn Offer.wake(edit self, now: Time) -> Packet? {
  claim @service == old @service

  // Only a probe that's sent counts toward the three that come before the name is used.
  claim @sent == old @sent + if result is none { 0 } else { 1 }
  claim if result is some(packet) {
    if old @sent < 3 {
      packet == :probe(@service) and not @is_in_use()
    } else {
      packet == :announcement(@service) and now >= @service.since + 750ms
    }
  }

  if now < try @next_due() { return none }
  @sent += 1
  if @is_in_use() { :announcement(@service) } else { :probe(@service) }
}

// The loser starts to probe for "Name (2)", then "Name (3)", and so on.
pub fn Offer.hear_claim(edit self, rival: Service, now: Time, edit rng: Rng) -> Verdict {
  claim (result is :no_clash) == not (old @service).clashes_with(rival)
  claim if result is :lost(_) { @sent == 0 } else { self == old self }

  if not @service.clashes_with(rival) { return :no_clash }
  if @service.beats(rival) { return :won }

  loss = Loss { given_up: @service, was_in_use: @is_in_use() }
  @attempt += 1
  @service.name = Name("{@wanted} ({@attempt})")
  @start(now, edit rng)
  :lost(loss)
}

// Whenever each of two rivals hears the other, and however far each has got with its probing, one
// of them wins and the other loses. This function is only here to be proved.
pub fn both_pick_one_winner(
  edit a: Offer,
  edit b: Offer,
  times: (Time, Time),
  edit rng: Rng,
) -> Bool {
  require a.service.clashes_with(b.service)
  claim result

  claim_of_a = a.service
  verdict_of_a = a.hear_claim(b.service, times.0, edit rng)
  verdict_of_b = b.hear_claim(claim_of_a, times.1, edit rng)
  (verdict_of_a, verdict_of_b) is (:won, :lost(_)) | (:lost(_), :won)
}
