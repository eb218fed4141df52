// A service, the name that it claims, and who wins when two services claim the same one.
import unicode

// A time, counted from the start of the run.
pub type Time = Duration

// A device's position in the scenario, which stands for its network address.
pub type Address = Size

// Identifies a service through all its renamings. `slot` is its position among its device's.
pub data ServiceId { device: Address, slot: Size }

// Names that differ only in case, or in how an accent was typed, have the same key.
pub type Name { pub readonly text: Text, pub readonly key: Text }
  claim @key == unicode.name_key(@text)

pub fn Name.new(text: Str) -> Name { Name { text, key: unicode.name_key(text) } }

// A service under one name. Every packet that mentions it carries all of this, and none of it
// changes until the name or the power is lost, so two rivals compare the same facts.
pub data Service {
  id: ServiceId,
  since: Time,  // when the first probe for this name is sent
  kind: Text,   // such as cast or audio
  name: Name,
  lifetime: Duration,  // how long others may believe an announcement
}

pub fn Service.clashes_with(self, other: Service) -> Bool {
  @id != other.id and @kind == other.kind and @name.key == other.name.key
}

// The older claim wins, so a newcomer never takes a name that people already know.
pub fn Service.beats(self, rival: Service) -> Bool {
  claim if @since != rival.since { result == (@since < rival.since) }

  (@since, @id.device, @id.slot) < (rival.since, rival.id.device, rival.id.slot)
}

pub spec fn Service.loses_to(self, rival: Service) -> Bool {
  @clashes_with(rival) and rival.beats(self)
}

pub proof fn rivals_agree(a: Service, b: Service) {
  claim a.clashes_with(b) == b.clashes_with(a)
  claim if a.clashes_with(b) { a.beats(b) != b.beats(a) }

  // Two services of one kind can't both keep a name.
  claim if a.id != b.id and a.kind == b.kind and a.name.text == b.name.text {
    a.loses_to(b) != b.loses_to(a)
  }
}

// Three rivals can't each lose to the next, which would leave the name to nobody.
pub proof fn no_circle_of_losers(a: Service, b: Service, c: Service) {
  claim not (a.beats(b) and b.beats(c) and c.beats(a))
}
