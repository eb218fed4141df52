// The answers that a device owes, and the only two reasons for which it withholds one.
import ./packet { Query, Record, transit }
import ./service { Address, Service, ServiceId, Time }

// The spec's rule: a record can stand in for an answer if it's about the very same claim, and has
// at least half of its lifetime left when it arrives.
pub spec fn stands_in_for(record: Record, service: Service) -> Bool {
  record.service == service and 2 * (record.left - transit).micros() >= service.lifetime.micros()
}

pub spec fn is_listed(known: Map<ServiceId, Record>, service: Service) -> Bool {
  known.get(service.id) is some(record) and stands_in_for(record, service)
}

pub fn has_enough_left(record: Record) -> Bool {
  claim result == stands_in_for(record, record.service)

  left = record.left - transit
  left >= record.service.lifetime - left
}

// The answer that one query waits for. If it's firm, and for the device's own service, no relay's
// reply can stand in for it, since the asker may be unable to hear the relay.
pub data Debt { asker: Address, service: Service, is_firm: Bool }

pub type Responder {
  pub readonly answers_all: Bool,  // whatever others know or say, to show what withholding saves
  pub readonly owed: List<Debt> = [],
  pub readonly due: Time = 0s,                  // when they're to be sent, if any are owed
  pub readonly left_to_relay: List<Debt> = [],  // each until its asker's next query of that kind
}

pub spec fn Responder.owes(self, service: Service) -> Bool {
  any debt in @owed { debt.service == service }
}

// The asker's last answer was left to a relay, or one that it's waiting for still could be.
pub spec fn Responder.must_be_firm(self, asker: Address, service: Service) -> Bool {
  debt = Debt { asker, service, is_firm: false }
  @left_to_relay.has(debt) or @owed.has(debt)
}

// `shared` has a record's service once for each asker after the first that wanted it.
pub data Reply { records: List<Record>, shared: List<ServiceId> }

pub fn Responder.new(answers_all: Bool = false) -> Responder { Responder { answers_all } }

pub fn Responder.next_due(self) -> Time? {
  if @owed.is_empty() { none } else { @due }
}

// Whether this record, in a query or in another reply, is a reason to withhold its service.
fn Responder.heeds(self, record: Record) -> Bool {
  claim result == (not @answers_all and stands_in_for(record, record.service))

  not @answers_all and has_enough_left(record)
}

// Takes on the answers that the asker lacks, and returns those that it withheld. They're sent at
// `due`, or with a reply that's already waiting.
pub fn Responder.hear_query(
  edit self,
  asker: Address,
  query: Query,
  answers: [Service],
  due: Time,
) -> List<ServiceId> {
  claim @owed
    == old @owed
      + answers
        .filter(service => @answers_all or not is_listed(query.known, service))
        .map(service => Debt { asker, service, is_firm: (old self).must_be_firm(asker, service) })
  claim result
    == answers
      .filter(service => not @answers_all and is_listed(query.known, service))
      .map(service => service.id)
  claim @due == if (old @owed).is_empty() { due } else { old @due }
  claim @left_to_relay
    == (old @left_to_relay).filter(debt => debt.asker != asker or debt.service.kind != query.kind)

  if @owed.is_empty() { @due = due }

  // An answer that was left to a relay counts toward this query, and no later one.
  earlier =
    @left_to_relay.filter(debt => debt.asker == asker) + @owed.filter(debt => debt.asker == asker)
  @left_to_relay.retain(debt => debt.asker != asker or debt.service.kind != query.kind)

  var withheld = List<ServiceId>()
  for service in answers {
    if query.known.get(service.id) is some(record)
        and record.service == service
        and @heeds(record) {
      withheld.push(service.id)
    } else {
      is_firm = earlier.any(debt => debt.service == service and not debt.is_firm)
      @owed.push(Debt { asker, service, is_firm })
    }
  }

  withheld
}

// Withholds the answers that this record makes needless, and returns how many. A reply from before
// the query never counts, since the asker has just shown that it missed that one.
pub fn Responder.overhear(edit self, record: Record) -> Int {
  claim @owed == (old @owed).filter(debt => @answers_all or not stands_in_for(record, debt.service))
  claim result == (old @owed).size - @owed.size

  if not @heeds(record) { return 0 }
  size_before = @owed.size
  @owed.retain(debt => debt.service != record.service)
  size_before - @owed.size
}

// The same, for a relay's record of one of the device's own services.
pub fn Responder.leave_to_relay(edit self, record: Record) -> Int {
  claim every debt in old @owed {
    @owed.has(debt)
      or (stands_in_for(record, debt.service) and not debt.is_firm and @left_to_relay.has(debt))
  }

  claim @owed == (old @owed).filter(
    debt => @answers_all or debt.is_firm or not stands_in_for(record, debt.service)
  )
  claim (old @left_to_relay).is_prefix_of(@left_to_relay)
  claim result == (old @owed).size - @owed.size

  if not @heeds(record) { return 0 }
  size_before = @owed.size
  @left_to_relay.append(@owed.filter(debt => can_leave_to_relay(debt, record)))
  @owed.retain(debt => not can_leave_to_relay(debt, record))
  size_before - @owed.size
}

fn can_leave_to_relay(debt: Debt, record: Record) -> Bool {
  not debt.is_firm and debt.service == record.service
}

// Gives all that's owed in one reply. `answers` is what the device can say now, so a name that it
// has lost since the query is left out, and isn't counted as saved.
pub fn Responder.reply(edit self, answers: [Record]) -> Reply {
  claim every record in answers {
    result.records.has(record) == (old self).owes(record.service)
  }

  claim every record in result.records { answers.has(record) }
  claim @owed.is_empty()

  records = answers.filter(record => @owed.any(debt => debt.service == record.service))
  shared = records.flat_map(record => {
    List.filled(@owed.count(debt => debt.service == record.service) - 1, record.service.id)
  })

  @owed.clear()
  Reply { records, shared }
}
