# Living room service discovery

This program simulates how televisions and speakers find each other on a home network. It's for a
team that wants a list of devices to fill quickly and stay right, without swamping the Wi-Fi. You
describe a home, with its lost packets, unpluggings and joined networks. The program shows what each
list holds over time, every automatic renaming, and how many answers were saved.

## How the devices behave
The rules follow the ideas of Multicast DNS, but not its wire format.

- A **service** is something that a device offers, such as casting. It has a kind, a name and a
  **lifetime**, which is how long others may believe in it without hearing of it again.
- Before a device uses a name, it **probes**, which means that it asks whether anyone has that name.
  It then announces the service. If two services want one name, the older claim wins, and the other
  becomes "Name (2)".
- A **picker** is the list of services from which a viewer chooses, on a phone for instance. It fills
  by sending **queries**, each of which lists what the picker already knows.
- A **relay** is a device that also answers queries for other devices, from what it has overheard.
- A device withholds its answer if the asker's copy, or another reply, has at least half of its
  lifetime left. That answer counts as **saved**.
- A device that's shut down says **goodbye**, so pickers drop its services at once. One that's
  unplugged stays in pickers until its lifetime runs out.

NOTES.md has the exact rules and timings.

## Running it
Build the program, and give it a scenario, which is a file that describes a home:

    stet build
    tmp/main examples/lounge.txt

That file holds this scenario:

    # A second television arrives with the same name as the first, which is later unplugged.
    device tv on lounge
      offers cast "Living Room" for 2m
    device new-tv on lounge unplugged
      offers cast "Living Room" for 2m
    device phone on lounge
      browses cast

    lose 10%
    at 10s plug new-tv
    at 30s unplug tv
    end 3m

The program prints this report:

    Timeline
        0.817s  tv      offers cast "Living Room"
        0.822s  phone   cast picker shows 1 service
                          + "Living Room" on tv
       10.000s  new-tv  is plugged in
       10.115s  new-tv  renames cast "Living Room" to "Living Room (2)", yielding to tv
       10.978s  new-tv  offers cast "Living Room (2)"
       10.983s  phone   cast picker shows 2 services
                            "Living Room" on tv
                          + "Living Room (2)" on new-tv
       30.000s  tv      is unplugged
      130.110s  phone   cast picker shows 1 service
                            "Living Room (2)" on new-tv
                          - "Living Room" on tv has expired

    Pickers at 180.000s
      phone's cast picker shows 1 service
        "Living Room (2)" on new-tv

    Renamings
      10.115s  new-tv  cast "Living Room" to "Living Room (2)"

    Clashes not yet settled: none

    Traffic
      packets sent           24
      misses by a receiver    5
      answers sent            1
      answers saved           9
        by the asker's copy   9
        by another reply      0

`--seed` chooses the random waits and losses, and is 1 by default. `--packets` adds each packet, at
the time that it arrives, and each saved answer. To read the scenario from standard input, give `-` as
the file. To try both options on a larger home, run
`tmp/main examples/two-floors.txt --seed 7 --packets`.

The program exits with 1 for a mistake in the scenario, with 2 for a wrong option or a file that
can't be read, and with 101 if the report can't be written.

## Scenarios
| Line | Meaning |
|-|-|
| `device NAME on NETWORK [unplugged]` | A device, which is plugged in at 0s unless it's `unplugged`. |
| `offers KIND "NAME" for LIFETIME` | The device above offers a service. A lifetime is 5s or more. |
| `browses KIND` | It has a picker for that kind of service. |
| `relays` | It also answers for other devices, from what it has overheard. |
| `at TIME plug DEVICE` | The device gets power. |
| `at TIME unplug DEVICE` | It loses power, and tells nobody. |
| `at TIME shutdown DEVICE` | It says goodbye for the last name that each of its services used, unless it already has, and goes off. |
| `at TIME rescan DEVICE` | The viewer presses "Search again". Each of the device's pickers empties and asks afresh, though never within a second of its last query. Nothing else in the device changes. It needs a picker, and power. |
| `at TIME join NETWORK NETWORK` | Two networks become one. |
| `lose N% [from DEVICE] [to DEVICE] [between TIME and TIME]` | Each receiver misses a matching packet with this chance. |
| `end TIME` | When the run stops. This line is required. |

Times are written like `250ms`, `1.5s` or `2m30s`. Quote a word that has spaces, and start a comment
with `#`. Declare a device before you name it or its network.

## Studies
A study shows how a home does over many runs. `--runs N` runs N consecutive seeds, starting at
`--seed`, and prints a study in place of the report. N is from 1 to 10000, the last seed has to be in
range, and `--packets` can't go with it. `tmp/main examples/lounge.txt --runs 1000` prints:

    Seeds 1 to 1000

    phone's cast picker    median       p95       max  seed
      fill from 0.000s     0.897s    1.164s    3.122s   213
      missing              1.987s    3.025s   22.134s   858
      stale              100.147s  100.466s  101.676s   542
      doubled              0.000s    0.000s    0.885s   542
      wrong              102.120s  103.283s  112.841s   858
      drop-outs                 0         0         0     1

    Traffic          median  p95  max  seed
      packets sent       24   27   31    57
      answers sent        1    2    4   150
      answers saved       9   10   10     2

A service is within reach of a picker if it's of the picker's kind, has power and is on the picker's
network. An entry in the picker is good if its service is using that name now.

| Row | Meaning |
|-|-|
| `fill from TIME` | How long until nothing was missing, once the device got power or rescanned, or a join enlarged its network. It's `never` if the power went or the run ended first, which ranks above any time. |
| `missing` | The time in which some service within reach had no good entry. |
| `stale` | The time in which some entry wasn't good. |
| `doubled` | The time in which two entries had names that would clash. |
| `wrong` | The time in which any of those three held, counted once. |
| `drop-outs` | How many times an entry expired while it was good, before the end. One that a rescan removes sooner isn't counted. |

With a row's N values sorted upward, `median` is at place N × 0.5 and `p95` at N × 0.95, both rounded
up. `seed` is the lowest that gave `max`, so `--seed` replays that run.

`--answer-all` shows what withholding buys, in a study or an ordinary report. No copy and no packet
then makes a device or a relay withhold an answer, so the only saving is one reply for several
askers.

## Limits
- Devices don't notice that networks were joined. The other network's services can take 60.135 s to
  appear in a picker, and a clash can take as long to be settled. With no picker of that kind, a
  clash may never be settled, and the report lists it as open.
- A replacement doesn't push an unplugged device out of pickers. A picker can show both under one
  name for up to the old one's whole lifetime, which is 75 minutes for a service offered for 75m.
  A rescan clears it from that device's pickers.
- Until an unplugged television expires, each query makes its replacement announce itself, though
  the answer counts as saved. With lifetimes of 75m and one phone, that home sends 159 packets in 70
  minutes, against 87 if the old television is shut down.
- On a lossy network, a rescan can hide a working television for minutes, since the picker empties
  and its queries slow down. In 1000 runs at 30% loss, it hid one for 15 s at p95, and for 243 s at
  worst.
- A relay may still answer for a device that was unplugged, until half of the lifetime is gone. So
  it can bring that service back after a rescan, even if the relay is the device that rescanned. It
  can't bring back one whose goodbye the picker heard. But a picker forgets goodbyes when its own
  device loses power, and a relay that missed the goodbye can then bring that service back too.
- A name can be left to nobody if three or more rivals claim it at once, and the winner restarts just
  as it wins. Say that a gives way to c, which restarts and so has the newest claim. If b missed c's
  probe, it gives way to a's, which was already on its way, and c then gives way to b's. No device
  can know that the rival it hears has just given way to a third. Each still ends up with a name of
  its own, such as "TV (2)", "TV (3)" and "TV (4)", and none goes back to "TV".
- Names clash whatever their case, the white space between their words, their kind of apostrophe
  (' ‘ ’) or their kind of i (I İ ı i). Other look-alikes, such as a Latin and a Cyrillic "A", or a
  name with an invisible zero-width space and one without, stay different names. So a picker can
  still show two that look the same.
- If one device offers two services of the same kind and name, a report can't always tell the two
  apart. A study goes by the real service, so its figures may then not follow from the reports' text.
- A study keeps each row's value for every run. 10000 runs of a picker with 1000 fills take 170 MB.

## What's proved and what's tested
`stet prove` checks the proofs, and `stet test --scripts` runs the tests. A proof here is about one
step, such as a device hearing a packet or being woken by its timer. It holds for any packet, time
and state, unless that step panics. What joins the steps into a run is only tested: reading the
scenario, delivering the packets, waking each device on time and writing the report.

- **Names.** It's proved that both sides pick the same winner of two claims to one name, and that a
  device probes three times before it uses a name. It gives up a name just when it hears the winner's
  own claim, except in the 10 ms after it loses power. Only tests cover which spellings count as one
  name, and that every rival ends up with a name of its own.
- **Expiry.** It's proved that a picker never lists a service that has expired, and that passing a
  copy on never makes it last longer. Only tests cover that pickers and relays keep what they hear,
  and that the timeline shows each change.
- **Answers.** It's proved that a device withholds an answer only if the asker's copy or another
  reply has at least half of its lifetime left. Otherwise its reply is due within 120 ms, and has
  each answer that it can still give. Only tests cover the counts of saved answers.
- **Queries.** It's proved that a picker leaves at least a second between its queries, and is due to
  ask again within a minute. Only tests cover that a device keeps its pickers while it has power,
  and that they come right after trouble in the times that NOTES.md gives.
- **Rescans.** It's proved that a rescan empties each picker, makes its query due as soon as that
  second allows, and forgets no goodbye that it has recorded. Only tests cover that goodbyes are
  recorded, and that the picker fills again.
- **Goodbyes.** It's proved that a service which has announced a name owes a goodbye until it says it
  or announces a later claim, and that a shutdown sends just the goodbyes that are owed. Only tests
  cover that pickers then drop that service.
- **Studies.** It's proved that while a study has a service marked as missing, the time counts as
  `missing` and `wrong`. Only tests cover that those marks keep up with the run, and the other figures.

The compiler also checks that a run uses no clock, file or outside random number, and that measuring
can't change it. That a seed repeats its run is tested.

The main test runs random homes past an auditor, which holds every event against a separate model of
the rules and the network. It trusts the program only for which packets chance loses and, with
`--answer-all`, for whether a relay's renewed copy came in time for earlier askers. Another test works
out whole studies from the text of ordinary reports. The scripts in test/ run the largest inputs.

## The code
- src/device.stet is one device, made of offer (names), responder (answers), picker and cache. It
  takes packets and the time, and does no input or output. src/device_hearing.stet has what it does
  with a packet, and src/device_terms.stet defines the terms of its claims.
- src/parser.stet reads a scenario, and src/network.stet and src/simulation.stet run it.
- src/timeline.stet and src/summary.stet write the report, and src/study.stet writes a study. For
  each run, a study's meter passes the events to a gauge for each picker, which keeps its score.
- src/main.tests runs the whole command. src/golden/ has its scenarios, each beside what it prints.
- src/audit/ and src/wiring.tests are the auditor, src/homes.tests makes its homes, and
  src/reader.tests works out the studies. Keep these apart from the code that they check.
