# Reviews

## 2027-01-07, at 81ea142
No bug was found.

### What was tried
- 60,000 random homes with rescans, relays, losses, joins and restarts, a quarter of them with
  `--answer-all`. A separate checker read each `--packets` report. It checked that no picker shows
  what has expired or wasn't heard since a rescan, the pace of queries, the query after each rescan,
  and the times in which pickers recover. It also worked out each picker's rows in a study.
- 10,000 joins of networks whose devices offer several services under clashing names. Every clash
  was settled in time.
- Rescans at 0s, at the end, on each side of the 1 s gap, and in the instant that the power goes.
- Names with accents, emoji, quotes, `#` and odd spaces. The largest times, lifetimes and seeds.
  A file that's empty, cut short, doubled, linked, in UTF-16 or with CR LF, a report as input, and a
  full disk.
- Speed: a week in a home of 22 devices takes 4 s. Ten minutes with 100 devices that all offer,
  browse and relay take 11 s. A study of one run takes no longer.

### For the owner to decide
Each of these follows README.md or NOTES.md, but a viewer would notice it. The first three start
from this home:

    device tv on lounge
      offers cast TV for 75m
    device phone on lounge
      browses cast
    end 80m

1. **A rescan doesn't clear an unplugged television, even if the only relay is the device that
   rescans.** Add `relays` to the phone, `at 10s unplug tv` and `at 1m rescan phone`. The television
   is back at 60.013s, from the phone's own copy, and stays until 4501.817s. With any relay, "Search
   again" can't clear it for about 37 minutes. The ticket allows this. Should a device's own copies
   refill its pickers?
2. **A relay can bring back a television that said goodbye, once the picker's device restarts.** Add
   `device hub on lounge` with `relays`, `lose 100% to hub between 10s and 11s`,
   `at 10s shutdown tv`, `at 30s unplug phone`, `at 31s plug phone` and `at 1m rescan phone`. The
   phone hears the goodbye and drops the television at 10.005s. It shows it again at 31.105s, and
   again after the rescan, until 4501.817s. Should a goodbye outlast a loss of power?
3. **A television that's shut down within a second of restarting stays for 75 minutes.** Add
   `at 10s unplug tv`, `at 20s plug tv` and `at 20.5s shutdown tv`. It's still probing, so it says
   no goodbye, and the phone shows it until 4501.817s. Should it say goodbye for the name that it
   last used?
4. **Devices don't notice a join.** A phone whose network is joined to a television's at 64s first
   shows it at 123.174s. Two televisions named "TV" on joined networks with no picker still share
   the name a day later, which the report lists. Should a join make devices announce?
