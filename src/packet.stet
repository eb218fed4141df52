// What devices say to each other. Every packet goes to the whole network, and to its sender too.
import ./service { Service, ServiceId }

// How long a packet is on its way.
pub const transit = 5ms

// Says that a service exists. `left` is how long that may be believed, counted from the sending.
pub data Record { service: Service, left: Duration }

// A record from the service's own device, which alone may start its lifetime again.
pub fn Record.fresh(service: Service) -> Record { Record { service, left: service.lifetime } }

// Asks for the services of a kind, and lists the ones that the asker already knows.
pub data Query { kind: Text, known: Map<ServiceId, Record> }

pub type Packet =
  | probe(Service)         // the sender would like to use this name
  | announcement(Service)  // the sender uses this name
  | goodbye(Service)       // the sender has stopped using this name
  | query(Query)
  | reply(List<Record>)
