// Audits that each goodbye is said when it's due, in order, and at no other time.
import ../service { Address, Service, ServiceId }

pub type Goodbyes {
  last_used: Map<ServiceId, Service> = Map(),
  said: Set<Service> = Set(),  // the uses of names that their devices have said goodbye for
  due: List<Service> = [],     // in the order in which they have to go out
}

pub fn Goodbyes.new() -> Goodbyes { Goodbyes {} }

pub fn Goodbyes.take_name(edit self, service: Service) { @last_used[service.id] = service }

pub fn Goodbyes.lose_name_in_use(edit self, service: Service) { @due.push(service) }

pub fn Goodbyes.shut_down(edit self, address: Address, service_count: Size) {
  for slot in 0..service_count {
    used = @last_used.get(ServiceId { device: address, slot }) else continue
    if not @said.has(used) { @due.push(used) }
  }
}

pub fn Goodbyes.send_goodbye(edit self, address: Address, service: Service) {
  expect service.id.device == address and @due.first() == service
  _ = @due.remove(0)
  @said.add(service)
}

pub fn Goodbyes.end_instant(self) { expect @due.is_empty() }
