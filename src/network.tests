import random
import ./parser { parse }
import ./samples { cast }

fn network_of(lines: Str) -> Network { Network(parse("{lines}\nend 1h"), random.new(1)) }

// Sends a packet so that it arrives at this time.
fn Network.carry(edit self, sender: Address, arrives: Time = 1s) -> Delivery {
  @send(sender, :probe(cast(sender)), arrives - transit)
  @deliver(arrives, _ => true) else panic("the packet has arrived")
}

const three_together = "device a on n\ndevice b on n\ndevice c on n"

test "a packet takes its time, and reaches the devices that are on" {
  var network = network_of(three_together)
  network.send(0, :probe(cast(0)), 1s)
  expect network.deliver(1004ms, _ => true) is none
  expect network.deliver(1005ms, address => address != 1)
    == Delivery { sender: 0, packet: :probe(cast(0)), heard_by: [0, 2], missed_by: [] }
  expect network.next_due() is none
}

test "joining two networks also joins those that they were joined to" {
  var network = network_of("device a on p\ndevice b on q\ndevice c on r\ndevice d on s")
  expect network.carry(0).heard_by == [0]
  network.join(0, 1)
  network.join(3, 2)
  expect network.carry(0).heard_by == [0, 1]
  network.join(1, 2)
  expect network.carry(0).heard_by == [0, 1, 2, 3]
}

test "a loss applies to its own sender, receiver and period" {
  var network = network_of("{three_together}\nlose 100% from a to b between 5s and 6s")
  expect network.carry(0, 4999ms).missed_by == []
  expect network.carry(0, 5s).missed_by == [1]
  expect network.carry(2, 5s).missed_by == []
  expect network.carry(0, 6s).missed_by == []
}

test "the given share of packets is lost, but never a sender's own copy" {
  var network = network_of("{three_together}\nlose 30%\nlose 0%"), missed = [0; 3]
  for _ in 0..2000 {
    for receiver in network.carry(0).missed_by { missed[receiver] += 1 }
  }

  expect missed[0] == 0 and 520 < missed[1] < 680 and 520 < missed[2] < 680
}
