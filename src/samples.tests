// Values that several modules' tests share.
import ./packet { Query, Record }
import ./service { Address, Name, Service, ServiceId, Time }

// A cast service that lives for 100 seconds.
pub fn cast(device: Address, name: Str = "TV", since: Time = 0s) -> Service {
  id = ServiceId { device, slot: 0 }
  Service { id, since, kind: "cast", name: Name(name), lifetime: 100s }
}

pub fn asking_for(kind: Str, known: [Record] = []) -> Query {
  Query { kind, known: Map.of(known, record => (record.service.id, record)) }
}

// Lines of a scenario. With seed 1, the television offers its name at 817ms, and the phone shows it
// from 822ms. If the phone hears nothing after the announcements, its entry expires at 21817ms.
pub const tv = "device tv on lounge\noffers cast TV for 20s"
pub const phone = "device phone on lounge\nbrowses cast"
pub const tv_and_phone: Text = "{tv}\n{phone}"

pub type FewDevices = Int where 1 <= it <= 4
