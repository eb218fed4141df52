# Living room service discovery

Simulates televisions and speakers that probe for names, announce services with lifetimes, settle
name clashes, and hold back answers that are already known. Give it devices, lost packets,
unpluggings and joined networks, and it shows each picker's contents over time, every renaming and
the number of answers saved. The rules follow the ideas of Multicast DNS, but not its wire format.

    stet build
    tmp/main examples/lounge.txt
    tmp/main examples/two-floors.txt --seed 7 --packets

`--seed` chooses the random waits and losses. `--packets` adds each packet, at the time that it
arrives, and each withheld answer. `-` reads the scenario from standard input. A mistake in the
scenario exits with 1, and a wrong option or a file that can't be read with 2.

The first example is this scenario:

    # A second television arrives with the same name as the first, which is later unplugged.
    device tv on lounge
      offers cast "Living Room" for 2m
    device new-tv on lounge unplugged
      offers cast "Living Room" for 2m
    device phone on lounge
      browses cast

    lose 10%
    at 10s plug new-tv
    at 30s unplug tv
    end 3m

It prints:

    Timeline
        0.817s  tv      offers cast "Living Room"
        0.822s  phone   cast picker shows 1 service
                          + "Living Room" on tv
       10.000s  new-tv  is plugged in
       10.115s  new-tv  renames cast "Living Room" to "Living Room (2)", yielding to tv
       10.978s  new-tv  offers cast "Living Room (2)"
       10.983s  phone   cast picker shows 2 services
                            "Living Room" on tv
                          + "Living Room (2)" on new-tv
       30.000s  tv      is unplugged
      130.110s  phone   cast picker shows 1 service
                            "Living Room (2)" on new-tv
                          - "Living Room" on tv has expired

    Pickers at 180.000s
      phone's cast picker shows 1 service
        "Living Room (2)" on new-tv

    Renamings
      10.115s  new-tv  cast "Living Room" to "Living Room (2)"

    Clashes not yet settled: none

    Traffic
      packets sent           24
      misses by a receiver    5
      answers sent            1
      answers saved           9
        by the asker's copy   9
        by another reply      0

## Scenarios
| Line | Meaning |
|-|-|
| `device NAME on NETWORK [unplugged]` | A device, which is plugged in at 0s unless it's `unplugged`. |
| `offers KIND "NAME" for LIFETIME` | The device above offers a service. A lifetime is 5s or more. |
| `browses KIND` | It has a picker for that kind of service. |
| `relays` | It also answers for other devices, from what it has overheard. |
| `at TIME plug DEVICE` | The device gets power. |
| `at TIME unplug DEVICE` | It loses power, and tells nobody. |
| `at TIME shutdown DEVICE` | It says goodbye for its services, and goes off. |
| `at TIME join NETWORK NETWORK` | Two networks become one. |
| `lose N% [from DEVICE] [to DEVICE] [between TIME and TIME]` | Each receiver misses a matching packet with this chance. |
| `end TIME` | When the run stops. This line is required. |

Times are written like `250ms`, `1.5s` or `2m30s`. Quote a word that has spaces, and start a comment
with `#`. Declare a device before you name it or its network. NOTES.md has the devices' timings.

## What's proved and what's tested
Proved, for every input:
- When two services claim one name and each hears the other's claim, exactly one wins, however far
  each has got with its probing. The winner is unchanged, and the loser goes back to probing. Passing
  the claims from packets to that rule, and the loser's new name, are only tested.
- A service sends three probes for a name before it first announces it, and starts again when it
  loses one. That a device answers only after that is tested.
- A picker's contents never include a copy that has expired, and a copy expires when the lifetime
  in its packet runs out, counted from the sending. A relay's list of copies gives just the lifetime
  that's left. Goodbyes, and that the timeline drops a service at that very moment, are only tested.
- A device that hears a query for one of its services owes an answer, unless the asker's copy has at
  least half of its lifetime left. No packet cancels that, except one whose record of the service
  has at least half left. The device's next reply has every answer that it owes for a name that it
  still uses. That the reply goes out in time, and a relay's choice of answers, are only tested.
- A picker's queries are at least a second apart, for as long as it has power.

Tested: src/audit.tests runs random homes with losses, relays, unpluggings and joins, and holds every
event against a separate model of the rules. It checks the counts of saved answers too (for a relay,
only a lower bound), and that in the end each picker shows just the services that are there, under
different names. Other tests cover the scenario's syntax, the report, and that a seed repeats its
run. test/crowd.sh runs 100 devices that all want one name.

## The code
src/device.stet is one node, made of offer (names), responder (answers), picker and cache. It takes
packets and the time, and does no input or output. src/network.stet and src/simulation.stet run the
nodes, and src/timeline.stet and src/summary.stet write the report.
