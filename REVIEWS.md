# Reviews

The owner has settled questions 1 to 7 below. 3 and 7 were faults, and are mended. The rest stay as
the program has them.

## 2027-01-07, at 81ea142
No bug was found.

### What was tried
- 60,000 random homes with rescans, relays, losses, joins and restarts, a quarter of them with
  `--answer-all`. A separate checker read each `--packets` report. It checked that no picker shows
  what has expired or wasn't heard since a rescan, the pace of queries, the query after each rescan,
  and the times in which pickers recover. It also worked out each picker's rows in a study.
- 10,000 joins of networks whose devices offer several services under clashing names. Every clash
  was settled in time.
- Rescans at 0s, at the end, on each side of the 1 s gap, and in the instant that the power goes.
- Names with accents, emoji, quotes, `#` and odd spaces. The largest times, lifetimes and seeds.
  A file that's empty, cut short, doubled, linked, in UTF-16 or with CR LF, a report as input, and a
  full disk.
- Speed: a week in a home of 22 devices takes 4 s. Ten minutes with 100 devices that all offer,
  browse and relay take 11 s. A study of one run takes no longer.

### For the owner to decide
Each of these follows README.md or NOTES.md, but a viewer would notice it. The first three start
from this home:

    device tv on lounge
      offers cast TV for 75m
    device phone on lounge
      browses cast
    end 80m

1. **A rescan doesn't clear an unplugged television, even if the only relay is the device that
   rescans.** Add `relays` to the phone, `at 10s unplug tv` and `at 1m rescan phone`. The television
   is back at 60.013s, from the phone's own copy, and stays until 4501.817s. With any relay, "Search
   again" can't clear it for about 37 minutes. The ticket allows this. Should a device's own copies
   refill its pickers?
2. **A relay can bring back a television that said goodbye, once the picker's device restarts.** Add
   `device hub on lounge` with `relays`, `lose 100% to hub between 10s and 11s`,
   `at 10s shutdown tv`, `at 30s unplug phone`, `at 31s plug phone` and `at 1m rescan phone`. The
   phone hears the goodbye and drops the television at 10.005s. It shows it again at 31.105s, and
   again after the rescan, until 4501.817s. Should a goodbye outlast a loss of power?
3. **A television that's shut down within a second of restarting stays for 75 minutes.** Add
   `at 10s unplug tv`, `at 20s plug tv` and `at 20.5s shutdown tv`. It's still probing, so it says
   no goodbye, and the phone shows it until 4501.817s. Should it say goodbye for the name that it
   last used?
4. **Devices don't notice a join.** A phone whose network is joined to a television's at 64s first
   shows it at 123.174s. Two televisions named "TV" on joined networks with no picker still share
   the name a day later, which the report lists. Should a join make devices announce?

## 2027-01-07, at 07e6f12
No bug was found. This review looked where the one above didn't.

### What was tried
- 8,000 random homes with no rescan give the same report and study as at 26774d3, before the ticket.
- 8,000 homes with rescans, each run in ways that have to agree: with and without `--packets`, cut
  off at an earlier end, with the steps' lines shuffled, and with another device on a network of its
  own. The traffic totals were counted again from the packets.
- For 400 of those, each row's `median`, `p95`, `max` and `seed` was worked out from single runs,
  with 2 to 41 runs and with negative seeds.
- 80,000 runs with no loss, and lifetimes down to 5s. Eight of the 8,000 homes had a drop-out. In
  the run that was traced for each, an old entry expired in the 5 ms that a restarted service's
  announcement was on its way, which the notes count.
- The random numbers: waits cover their ranges and show no link between devices or consecutive
  seeds. Losses of 0%, 1%, 30% and 99%, and two lines of 50%, come out at the right rates.
- Joins of up to 150 televisions with one name, which all settle within rule 5's last time.
- Ways to write a time or a percentage, apostrophes and backslashes, keywords as names, wrong
  options, a folder as the scenario, and a closed standard input.
- Speed: a bridge with 300 services of one name, 99 joins, 20,000 restarts and a year's run each take
  under a second. 20 devices that each offer and browse 20 kinds take 8 s for ten minutes. A day with
  a `lose` line for every second takes 17 s. A study of one run takes about as long, and README.md's
  170 MB is right.

### For the owner to decide
The four above are still open. These three also follow README.md or NOTES.md, except for the Turkish
names in the last.

5. **After a television is replaced, answers count as saved though the service is sent anyway.**

       device tv on lounge
         offers cast TV for 75m
       device new-tv on lounge unplugged
         offers cast TV for 75m
       device phone on lounge
         browses cast
       at 10s unplug tv
       at 20s plug new-tv
       end 70m

   Each query lists the old television, so the new one withholds its answer and, in the same
   instant, announces itself to defend the name (see 123.050s with `--packets`). The report gives 0
   answers sent and 75 saved, but 159 packets. With `shutdown` in place of `unplug`, it's 72 saved
   and 87 packets. Should an answer count as saved when its query sets off an announcement?
6. **On a lossy network, a rescan can hide a working television for minutes.**

       device tv on lounge
         offers cast TV for 75m
       device phone on lounge
         browses cast
       lose 30%
       at 5m rescan phone
       end 20m

   The picker is right until the rescan. With `--runs 1000`, it then stays empty for 1.033s at the
   median, 15.086s at p95 and 243.052s at worst (`--seed 537`). The ticket asks for the emptying and
   the doubling gaps, but README.md's Limits doesn't give this cost. Should it, or should an empty
   picker ask more often?
7. **Some names that a viewer would take for one don't clash.** Two devices on one network both keep
   their names if they offer `"Bob's TV"` and `"Bob’s TV"` (a curly apostrophe), or `"Living Room"`
   with an ordinary and a no-break space. So do `"IŞIK"` and `"Işık"`, which in Turkish differ only
   in case. NOTES.md says "whatever their case", but the right pairing of I depends on the language,
   which a scenario doesn't give. Should any of these clash?
