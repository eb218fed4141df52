// The answers that a device owes, and the only two reasons for which it withholds one.
import ./packet { Record, transit }
import ./service { Service, ServiceId, Time }

// The spec's rule: a record can stand in for an answer if it's about the very same claim, and has
// at least half of its lifetime left when it arrives.
pub spec fn stands_in_for(record: Record, service: Service) -> Bool {
  record.service == service and 2 * (record.left - transit).micros() >= service.lifetime.micros()
}

pub spec fn is_listed(known: Map<ServiceId, Record>, service: Service) -> Bool {
  known.get(service.id) is some(record) and stands_in_for(record, service)
}

pub fn has_enough_left(record: Record) -> Bool {
  claim result == stands_in_for(record, record.service)

  left = record.left - transit
  left >= record.service.lifetime - left
}

fn covers(record: Record, service: Service) -> Bool {
  claim result == stands_in_for(record, service)

  record.service == service and has_enough_left(record)
}

pub type Responder {
  pub readonly owed: List<Service>,  // a service is here once for each query that waits for it
  pub readonly due: Time,            // when they're to be sent, if any are owed
}

// `shared` has a record's service once for each asker after the first that wanted it.
pub data Reply { records: List<Record>, shared: List<ServiceId> }

pub fn Responder.new() -> Responder { Responder { owed: [], due: 0s } }

pub fn Responder.next_due(self) -> Time? {
  if @owed.is_empty() { none } else { @due }
}

// Takes on the answers that the asker lacks, and returns those that it withheld. They're sent at
// `due`, or with a reply that's already waiting.
pub fn Responder.hear_query(
  edit self,
  answers: [Service],
  known: Map<ServiceId, Record>,
  due: Time,
) -> List<ServiceId> {
  claim every service in answers { @owed.has(service) or is_listed(known, service) }
  claim @owed == old @owed + answers.filter(service => not is_listed(known, service))
  claim result == answers.filter(service => is_listed(known, service)).map(service => service.id)
  claim @due == if (old @owed).is_empty() { due } else { old @due }

  if @owed.is_empty() { @due = due }
  var withheld = List<ServiceId>()
  for service in answers {
    if known.get(service.id) is some(record) and covers(record, service) {
      withheld.push(service.id)
    } else {
      @owed.push(service)
    }
  }

  withheld
}

// Withholds the answers that this record makes needless, and returns how many. A reply from before
// the query never counts, since the asker has just shown that it missed that one.
pub fn Responder.overhear(edit self, record: Record) -> Int {
  claim every service in old @owed { @owed.has(service) or stands_in_for(record, service) }
  claim @owed == (old @owed).filter(service => not stands_in_for(record, service))
  claim result == (old @owed).size - @owed.size

  size_before = @owed.size
  @owed.retain(service => not covers(record, service))
  size_before - @owed.size
}

// Gives all that's owed in one reply. `answers` is what the device can say now, so a name that it
// has lost since the query is left out, and isn't counted as saved.
pub fn Responder.reply(edit self, answers: [Record]) -> Reply {
  claim every record in answers {
    result.records.has(record) == (old @owed).has(record.service)
  }

  claim every record in result.records { answers.has(record) }
  claim @owed.is_empty()

  records = answers.filter(record => @owed.has(record.service))
  shared = records.flat_map(record => {
    List.filled(@owed.count(service => service == record.service) - 1, record.service.id)
  })

  @owed.clear()
  Reply { records, shared }
}
