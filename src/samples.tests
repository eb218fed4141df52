// Values that several modules' tests share.
import ./service { Address, Name, Service, ServiceId, Time }

// A cast service that lives for 100 seconds.
pub fn cast(device: Address, name: Str = "TV", since: Time = 0s) -> Service {
  id = ServiceId { device, slot: 0 }
  Service { id, since, kind: "cast", name: Name(name), lifetime: 100s }
}
