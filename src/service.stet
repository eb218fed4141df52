// A service, the name that it claims, and who wins when two services claim the same one.
import unicode

// A time, counted from the start of the run.
pub type Time = Duration

// A device's position in the scenario, which stands for its network address.
pub type Address = Size

// Identifies a service through all its renamings. `slot` is its position among its device's.
pub data ServiceId { device: Address, slot: Size }

// A name is shown as its text, and is compared and sorted by its key.
pub type Name { pub readonly text: Text, pub readonly key: Text }
  claim @key == key_of(@text)

pub fn Name.new(text: Str) -> Name { Name { text, key: key_of(text) } }

// The key is the same whatever the case, the white space between words, the kind of apostrophe or
// of i, and however an accent was typed.
fn key_of(text: Str) -> Text {
  folded = unicode.words(unicode.name_key(text)).join(" ")
  if folded.is_ascii() { return folded }  // The rest would slow a study with many renamings.

  var plain = ""
  for c in unicode.nfd(folded).chars { plain.push_char(plain_form(c)) }
  unicode.nfc(without_dots_on_i(plain))
}

table plain_form(c: Char) -> Char {
  'ı'        => 'i'
  '‘' or '’' => '\''
  else       => c
}

const dot_above: Char = '\u{307}'

// İ in lower case is an i and a separate dot, and that has to count as i. The text is in NFD.
fn without_dots_on_i(take text: Text) -> Text {
  if not text.chars.any(c => c == dot_above) { return text }

  var kept = "", is_on_i = false
  for c in text.chars {
    if is_on_i and c == dot_above { continue }
    is_on_i = c == 'i' or (is_on_i and comes_before_dot(c))
    kept.push_char(c)
  }

  kept
}

// Whether NFD puts this between a letter and its dot above, as it does an accent below the letter.
fn comes_before_dot(c: Char) -> Bool { unicode.nfd("{dot_above}{c}") == "{c}{dot_above}" }

// A service under one name. Every packet that mentions it carries all of this, and none of it
// changes until the name or the power is lost, so two rivals compare the same facts.
pub data Service {
  id: ServiceId,
  since: Time,  // when the first probe for this name is sent
  kind: Text,   // such as cast or audio
  name: Name,
  lifetime: Duration,  // how long others may believe an announcement
}

pub fn Service.clashes_with(self, other: Service) -> Bool {
  @id != other.id and @kind == other.kind and @name.key == other.name.key
}

// The older claim wins, so a newcomer never takes a name that people already know.
pub fn Service.beats(self, rival: Service) -> Bool {
  claim if @since != rival.since { result == (@since < rival.since) }

  (@since, @id.device, @id.slot) < (rival.since, rival.id.device, rival.id.slot)
}

pub spec fn Service.loses_to(self, rival: Service) -> Bool {
  @clashes_with(rival) and rival.beats(self)
}

pub proof fn rivals_agree(a: Service, b: Service) {
  claim a.clashes_with(b) == b.clashes_with(a)
  claim if a.clashes_with(b) { a.beats(b) != b.beats(a) }

  // Two services of one kind can't both keep a name.
  claim if a.id != b.id and a.kind == b.kind and a.name.text == b.name.text {
    a.loses_to(b) != b.loses_to(a)
  }
}

// Three claims can't each lose to the next. Three services can, if a restart gives one a new claim.
pub proof fn no_circle_of_losers(a: Service, b: Service, c: Service) {
  claim not (a.beats(b) and b.beats(c) and c.beats(a))
}
