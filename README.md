# Living room service discovery

Simulates televisions and speakers that probe for names, announce services with lifetimes, settle
name clashes, and hold back answers that are already known. Give it devices, lost packets,
unpluggings and joined networks, and it shows each picker's contents over time, every renaming and
the number of answers saved. The rules follow the ideas of Multicast DNS, but not its wire format.

    stet build
    tmp/main examples/lounge.txt
    tmp/main examples/two-floors.txt --seed 7 --packets
    tmp/main examples/lounge.txt --runs 1000 --answer-all

`--seed` chooses the random waits and losses. `--packets` adds each packet, at the time that it
arrives, and each saved answer, which is one that the service's own device withholds. `-` reads the
scenario from standard input. A mistake in the scenario exits with 1, a wrong option or a file that
can't be read with 2, and a report that can't be written with 101.

The first example is this scenario:

    # A second television arrives with the same name as the first, which is later unplugged.
    device tv on lounge
      offers cast "Living Room" for 2m
    device new-tv on lounge unplugged
      offers cast "Living Room" for 2m
    device phone on lounge
      browses cast

    lose 10%
    at 10s plug new-tv
    at 30s unplug tv
    end 3m

It prints:

    Timeline
        0.817s  tv      offers cast "Living Room"
        0.822s  phone   cast picker shows 1 service
                          + "Living Room" on tv
       10.000s  new-tv  is plugged in
       10.115s  new-tv  renames cast "Living Room" to "Living Room (2)", yielding to tv
       10.978s  new-tv  offers cast "Living Room (2)"
       10.983s  phone   cast picker shows 2 services
                            "Living Room" on tv
                          + "Living Room (2)" on new-tv
       30.000s  tv      is unplugged
      130.110s  phone   cast picker shows 1 service
                            "Living Room (2)" on new-tv
                          - "Living Room" on tv has expired

    Pickers at 180.000s
      phone's cast picker shows 1 service
        "Living Room (2)" on new-tv

    Renamings
      10.115s  new-tv  cast "Living Room" to "Living Room (2)"

    Clashes not yet settled: none

    Traffic
      packets sent           24
      misses by a receiver    5
      answers sent            1
      answers saved           9
        by the asker's copy   9
        by another reply      0

## Studies
`--runs N` runs N consecutive seeds, starting at `--seed`, and prints a study in place of the report.
N is from 1 to 10000, the last seed has to be in range, and `--packets` can't go with it. For the
scenario above, `--runs 1000` prints:

    Seeds 1 to 1000

    phone's cast picker    median       p95       max  seed
      fill from 0.000s     0.897s    1.164s    3.122s   213
      missing              1.987s    3.025s   22.134s   858
      stale              100.147s  100.466s  101.676s   542
      doubled              0.000s    0.000s    0.885s   542
      wrong              102.120s  103.283s  112.841s   858
      drop-outs                 0         0         0     1

    Traffic          median  p95  max  seed
      packets sent       24   27   31    57
      answers sent        1    2    4   150
      answers saved       9   10   10     2

| Row | Meaning |
|-|-|
| `fill from TIME` | How long until nothing was missing, once the device got power or rescanned, or a join enlarged its network. It's `never` if the power went or the run ended first, which ranks above any time. |
| `missing` | The time in which some service within reach had no good entry. |
| `stale` | The time in which some entry wasn't good. |
| `doubled` | The time in which two entries had names that would clash. |
| `wrong` | The time in which any of those three held, counted once. |
| `drop-outs` | How many times an entry expired while it was good, before the end. One that a rescan removes sooner isn't counted. |

A service is within reach if it has power and is on the picker's network, and an entry is good if
its service is using that name. NOTES.md has the details. With a row's N values sorted upward,
`median` is at place N × 0.5 and `p95` at N × 0.95, both rounded up. `seed` is the lowest that gave
`max`, so `--seed` replays that run.

`--answer-all` shows what withholding buys, in a study or an ordinary report. No copy and no packet
then makes a device or a relay withhold an answer, so the only saving is one reply for several
askers.

## Scenarios
| Line | Meaning |
|-|-|
| `device NAME on NETWORK [unplugged]` | A device, which is plugged in at 0s unless it's `unplugged`. |
| `offers KIND "NAME" for LIFETIME` | The device above offers a service. A lifetime is 5s or more. |
| `browses KIND` | It has a picker for that kind of service. |
| `relays` | It also answers for other devices, from what it has overheard. |
| `at TIME plug DEVICE` | The device gets power. |
| `at TIME unplug DEVICE` | It loses power, and tells nobody. |
| `at TIME shutdown DEVICE` | It says goodbye for the last name that each of its services used, unless it already has, and goes off. |
| `at TIME rescan DEVICE` | The viewer presses "Search again". Each of the device's pickers empties and asks afresh, though never within a second of its last query. The device needs a picker, and power. |
| `at TIME join NETWORK NETWORK` | Two networks become one. |
| `lose N% [from DEVICE] [to DEVICE] [between TIME and TIME]` | Each receiver misses a matching packet with this chance. |
| `end TIME` | When the run stops. This line is required. |

Times are written like `250ms`, `1.5s` or `2m30s`. Quote a word that has spaces, and start a comment
with `#`. Declare a device before you name it or its network. NOTES.md has the devices' timings.

## Limits
- Devices don't notice that networks were joined. The other network's services can take 60.135 s to
  appear in a picker, and a clash can take as long to be settled. With no picker of that kind, a
  clash may never be settled, and the report lists it as open.
- A replacement doesn't push an unplugged device out of pickers. A picker can show both under one
  name for up to the old one's whole lifetime, which is 75 minutes for a service offered for 75m.
  A rescan clears it from that device's pickers.
- Until an unplugged television expires, each query makes its replacement announce itself, though
  the answer counts as saved. With lifetimes of 75m and one phone, that home sends 159 packets in 70
  minutes, against 87 if the old television is shut down.
- On a lossy network, a rescan can hide a working television for minutes, since the picker empties
  and its queries slow down. In 1000 runs at 30% loss, it hid one for 15 s at p95, and for 243 s at
  worst.
- A relay may still answer for a device that was unplugged, until half of the lifetime is gone. So
  it can bring that service back after a rescan, even if the relay is the device that rescanned. It
  can't bring back one whose goodbye the picker heard. But a picker forgets goodbyes when its own
  device loses power, and a relay that missed the goodbye can then bring that service back too.
- A name can be left to nobody if three or more rivals claim it at once, and the winner restarts just
  as it wins. Say that a gives way to c, which restarts and so has the newest claim. If b missed c's
  probe, it gives way to a's, which was already on its way, and c then gives way to b's. No device
  can know that the rival it hears has just given way to a third. Each still ends up with a name of
  its own, such as "TV (2)", "TV (3)" and "TV (4)", and none goes back to "TV".
- Names clash whatever their case, the white space between their words, their kind of apostrophe
  (' ‘ ’) or their kind of i (I İ ı i). Other look-alikes, such as a Latin and a Cyrillic "A", or a
  name with an invisible zero-width space and one without, stay different names. So a picker can
  still show two that look the same.
- If one device offers two services of the same kind and name, a report can't always tell the two
  apart. A study goes by the real service, so its figures may then not follow from the reports' text.
- A study keeps each row's value for every run. 10000 runs of a picker with 1000 fills take 170 MB.

## What's proved and what's tested
The rules are numbered as in NOTES.md. Each proof is about one step of one device, such as hearing a
packet or being woken by its timer, or about one step of measuring a picker. It holds for any
packet, time and state, with or without `--answer-all`, unless that step panics.

What joins those steps into a run is only tested: reading the scenario, carrying out its steps,
delivering the packets, waking each device when it asks to be woken, and writing the report.

**1. One winner.** Proved:
- Of two services of one kind and name, exactly one wins, and both sides work out the same one.
- A device gives up a name just when it hears the winner's own probe, announcement or reply. It
  reports the renaming, says goodbye if the name was in use, and starts again with a higher number.
- The exception is the 10 ms after a loss of power, when it neither probes nor gives up a name. So
  two rivals don't both lose, even if one restarts as their packets cross.
- It defends a name in use with one announcement, unless it has sent one in the last 5 ms. That
  includes a rival that it hears of from a relay or in a query.

Only tested: which spellings count as one name, that the new name isn't another spelling of an old
one, that the renaming reports the right new name, and that a winner neither says goodbye nor
reports a renaming. So is that a name is left to nobody only as Limits says, and that the rivals then
get names of their own.

**2. Nothing expired.** Proved:
- Whenever the simulation reads a picker, it gets no service that has expired.
- A copy lasts no longer than its packet says, counted from the sending. A device that passes one
  on, as a relay or in a query, gives just the lifetime that's left.
- A device asks to be woken by the time that a service in its pickers expires.

Only tested: that pickers and relays learn and keep what they hear, goodbyes included, and that the
timeline shows a service going when it expires.

**3. Withholding.** Proved:
- A device that hears a query owes an answer for each service of that kind whose name it's using. A
  relay also owes one for each copy that has at least half of its lifetime left.
- It's let off only if the asker's copy, or a reply or announcement that it then hears, has at least
  half left. A device that's set to answer all is never let off.
- The reply is due within 120 ms, no later packet puts it off, and the device asks to be woken by
  then. It then sends every answer that it owes and can still give.
- While it has power, it never leaves its own service to a relay twice running for one asker, even
  if both queries are waiting at once.

Only tested: that a device does withhold an answer whenever it may, a relay's shorter wait, that
`--answer-all` reaches each device and stays set, and the counts of saved answers.

**4. Probing first.** Proved: a device announces or answers for its own service only after three
probes, counted since it last lost a name or was plugged in. Only tested: that the probes go out on
time.

**5. Recovery.** Proved: once a picker has asked, it's due to ask again within a minute. The rest is
only tested. The times in NOTES.md come from reasoning about the rules, and not from a proof.

**6. A picker's pace.** Proved: its queries are at least a second apart for as long as it has power,
with or without rescans. Only tested: that a device keeps its pickers, and sends no query but
theirs.

**7. The same report.** The compiler checks that reading the scenario's text, running it and wording
the report or study use no clock, file or outside random number. That a seed repeats its run is
tested.

**8. A study's figures.** The compiler checks that measuring can't change a run. Proved: a row's
`max` is its highest-ranked value, and the run that's picked for `seed` is the first to give it. The
rest is only tested, including the ranking itself, `median` and `p95`. src/reader.tests works out
whole studies of random homes from the text of their ordinary reports. In those homes, no device has
two services that want one name (see Limits). That a study takes about as long as its reports was
measured by hand.

**9. Missing time.** Proved:
- When a study checks a picker for a service, it marks the service as missing just if the picker has
  power, the service is within reach and it has no good entry. The start of a fill marks every such
  service.
- While any service is marked, all of the time counts as `missing` and `wrong`, and no fill is given
  a time.
- `wrong` is at least each of `missing`, `stale` and `doubled`, and at most their sum.

Only tested: that the marks keep up with each change, including a rescan's emptying of the picker,
that the study has the picker's real entries and the right networks, when fills start, what's stale
or doubled, and the drop-outs.

**10. A rescan.** Proved:
- A rescan empties each of the device's pickers, and a service comes back only if the device hears
  of it again. Nothing else in the device changes.
- Once a picker has recorded a service's goodbye, it doesn't list that service again, even after a
  rescan, unless the service has claimed a name afresh.

Only tested: that a picker records each goodbye that its device hears, that it keeps those records
until the power goes, and that it fills again.

Also proved: a rescan makes each picker's query due at once, or a second
after its last one if that's later. No packet and no further rescan puts that off. The device asks
to be woken by then, and then sends the query. Only tested: that the gaps double from 1 s again.

**11. A goodbye at a shutdown.** Proved:
- Once a service announces a name, it owes a goodbye for it. It still does after a loss of power, or
  after losing a name that it's only probing for. That ends only when it says the goodbye or
  announces a later claim.
- A shutdown sends just the goodbyes that are owed, in the order of the services, and leaves none.

Only tested: that a service owes none to begin with, and that pickers then drop it and no other.

**12. The last list.** Proved: the only events at the end itself are changes to pickers. Only tested:
that those are expiries, and that the timeline leaves each picker as the last list shows it. The
test's random homes end just as something happens in them.

src/audit.tests runs random homes with losses, relays, unpluggings and lifetimes from 5s to 75m, on
networks that may or may not be joined, homes where rivals restart as a clash is settled, and homes
whose pickers seldom hear the relays. It holds every event against a separate model of the rules and
of the network: who hears each packet and when, what each picker shows, who gives way, the cause of
each announcement and goodbye, each reply and its deadline, each withheld answer (a relay's
uncounted ones too), the totals, and rule 5's times. The model takes the network's word only for
which packets a loss between 0% and 100% takes.

Each kind of home also runs with `--answer-all`. There, if a relay's copy grows too old and is
renewed within one wait, the model lets it answer the earlier askers or not, since no event shows
when that wait ended. The audit's homes and the studies also run with bursts of rescans added.

src/simulation.tests has homes that take nearly as long to recover as rule 5's first three times
allow. test/crowd.sh runs 100 devices that all want one name, test/study.sh runs 10000 seeds, and
test/rescans.sh runs 20000 rescans.

## The code
src/device.stet is one node, made of offer (names), responder (answers), picker and cache. It takes
packets and the time, and does no input or output. src/device_terms.stet defines the terms of its
claims. src/network.stet and src/simulation.stet run the nodes, and src/timeline.stet and
src/summary.stet write the report. src/study.stet writes a study. For each run, its meter passes the
events to a gauge for each picker, which judges it and keeps its score.
