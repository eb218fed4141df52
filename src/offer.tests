import random
import ./samples { cast }

fn started(name: Str) -> Offer {
  var rng = random.new(1), offer = Offer(ServiceId { device: 1, slot: 0 }, "cast", name, 100s)
  offer.start(10s, edit rng)
  offer
}

fn Offer.finish_probing(edit self) {
  while not @is_in_use() { _ = @wake(@next_due() else panic("it's still probing")) }
}

test "three probes come before two announcements" {
  var offer = started("TV"), sent = List<(Duration, Packet)>()
  service = offer.service
  for ms in 10_000..15_000 {
    if offer.wake(ms * 1ms) is some(packet) { sent.push((ms * 1ms - service.since, packet)) }
  }

  expect 10s <= service.since < 10250ms
  expect sent == [
    (0ms, :probe(service)),
    (250ms, :probe(service)),
    (500ms, :probe(service)),
    (750ms, :announcement(service)),
    (1750ms, :announcement(service)),
  ]
}

test "a name is kept against a later claim" {
  var rng = random.new(1), offer = started("TV")
  expect offer.hear_claim(cast(0, "TV", since: 11s), 11s, edit rng) == :kept
  expect offer.hear_claim(cast(0, "Radio", since: 1s), 11s, edit rng) == :no_clash
  expect offer.service.name.text == "TV"
}

test "each loss takes the next number, and probes again" {
  var rng = random.new(1), offer = started("TV (2019)")
  offer.finish_probing()
  first = offer.service
  expect offer.hear_claim(cast(0, "tv (2019)"), 20s, edit rng)
    == :lost(Loss { given_up: first, goodbye: :goodbye(first) })
  expect offer.service.name.text == "TV (2019) (2)" and offer.service.since >= 20s
  expect not offer.is_in_use()

  expect offer.hear_claim(cast(2, "TV (2019) (2)"), 21s, edit rng)
    is :lost(Loss { goodbye: none, .. })
  expect offer.service.name.text == "TV (2019) (3)"
}

// That the new name is spelled differently is proved, but clashes go by the Unicode key.
test "a new name never clashes with one that was given up" (wanted: Text) {
  var rng = random.new(1), offer = started(wanted), given_up = List<Service>()
  for _ in 0..12 {
    rival = cast(0, offer.service.name.text)
    expect offer.hear_claim(rival, 20s, edit rng) is :lost(_)
    given_up.push(rival)
    expect not given_up.any(service => service.clashes_with(offer.service))
  }
}
