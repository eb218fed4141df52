// The auditor's own reading of the words that the rules use.
import ../packet { Packet, Record }
import ../service { Service }

// How the auditor compares names. This is right only for plain names, since the real rule also
// covers white space, apostrophes and Unicode. service.tests checks the others.
pub fn plain_key(name: Str) -> Text { name.lower_ascii() }

// It's ASCII, with one space between its words and none around them.
pub fn is_plain(name: Str) -> Bool { name.is_ascii() and name.words().list().join(" ") == name }

pub fn is_rival(rival: Service, own: Service) -> Bool {
  rival.id != own.id
    and rival.kind == own.kind
    and plain_key(rival.name.text) == plain_key(own.name.text)
}

pub fn is_older_rival(rival: Service, own: Service) -> Bool {
  is_rival(rival, own)
    and (rival.since, rival.id.device, rival.id.slot) < (own.since, own.id.device, own.id.slot)
}

pub fn is_half_fresh(record: Record) -> Bool { (record.left - 5ms) * 2 >= record.service.lifetime }

pub fn records_in(packet: Packet) -> List<Record> {
  match packet {
    :announcement(service) => [Record { service, left: service.lifetime }]
    :reply(records) => records
    :probe(_) | :goodbye(_) | :query(_) => []
  }
}
