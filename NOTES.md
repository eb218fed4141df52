# Notes

## Rules that must always hold
They hold with `--answer-all` too.

1. When two devices hear each other claim one name, both pick the same winner. One keeps the name,
   and the other takes a new one. A name is left to nobody only in the case that README.md's Limits
   gives, and the rivals then still end up with names of their own.
2. An expired service never appears in a picker.
3. A device withholds an answer only if the asker's copy or another reply has enough lifetime left.
   That goes for a relay's answers too. It never withholds its own service twice running from one
   asker because of a relay.
4. A device probes for a name before it uses it.
5. Once packets get through again, every picker comes to show just the services that it can reach,
   each under a name of its own. Counted from the last lost packet or step of the scenario:
   - A service that has its name appears within 60.135 s.
   - A clash on a network with a picker of that kind is settled within 60.135 s, whatever the
     lifetimes. The loser then has to probe for a new name.
   - A service whose device has gone leaves within its lifetime.
   - All of that is over within the longest lifetime of the picker's kind or, if it's more, 61 s
     and a second for each service of the kind.
6. A picker never asks more than once a second, however often it's rescanned.
7. The same scenario, seed and options always give the same report.
8. Every figure in a study follows from the ordinary reports of its seeds, except where a report
   can't tell apart two services of one name on one device. Measuring never changes a run, and no
   run affects another.
9. While a picker lacks a good entry for a service within reach, that time counts as missing and
   wrong, and no fill ends.
10. A query follows every rescan, unless the power goes or the run ends first, and the picker then
    shows only services that it has heard of since. A relay can't bring back a claim that the picker
    knows to be over, because it has heard its goodbye, or a later claim by the same service after a
    renaming or a restart.
11. A device that has shut down has said goodbye for the last name that each of its services used,
    even if the service was probing, or has since lost power or been renamed while probing.
12. The timeline leaves every picker just as the last list shows it. So an entry whose lifetime runs
    out exactly at the end gets its "has expired" line, though nothing else happens at that time.

## Other rules

### Names
- A device waits up to 250 ms, probes three times 250 ms apart, and 250 ms later announces twice, a
  second apart.
- Names clash only within a kind. They're compared whatever their case, the white space at their
  ends, or how an accent was typed. A run of white space of any kind counts as one ordinary space,
  and ‘ and ’ count as '. In every language, I, İ, ı and an i with a separately typed dot above count
  as i, but other accents make a different name. This goes for a picker's order and a study's
  `doubled` too, though a name is always shown as it was typed.
- The older claim wins a name, and then the device that the scenario lists first. The devices share
  one clock.
- A loser takes "Name (2)", then "Name (3)". The number always goes after the whole chosen name, so
  "TV (2019)" becomes "TV (2019) (2)".
- A device keeps a new name through a loss of power, but its claim then starts afresh, so it loses to
  anyone who took the name meanwhile.
- For 10 ms after it loses power, a device neither probes nor gives up a name, however soon it's
  plugged in again. A rival that it hears then may already have given way to it.
- A device defends a name that it uses by announcing it at once, unless it did so in the last 5 ms.
  One announcement answers every rival that's heard by the time that it arrives.
- Nobody yields a name to a claim that's relayed, or listed in a query. A device that uses the name
  defends it, so that a live rival responds. It does so however much lifetime the copy has left, and
  even if the rival has gone.
- A clash between joined networks is settled when one of the two devices next speaks, or a picker of
  that kind asks. Until a clash is settled, a picker shows both services, each with its device.
- A service says goodbye when it loses a name that it's using, and at a shutdown, but only once for
  each use of a name, and never for a name that it hasn't used. A device's goodbyes go out in the
  order of its services. Each removes only its own service, so another that has taken the name
  meanwhile stays listed.

### Answers
- "Enough lifetime" is half of the service's full lifetime or more, as in Multicast DNS (RFC 6762,
  section 7.1). "Another reply" is the device's own reply to somebody else, its own announcement, or
  a relay's reply.
- A device replies within 20 to 120 ms, and a relay within 14 ms, so that one packet of the relay's
  saves everyone else's.
- An answer is sent only if it can still be given when the reply is due, which for a relay means that
  its copy has half of its lifetime left. One that's dropped for that, or because its name or the
  power was lost, is neither sent nor saved.
- An asker gets a second chance after a device has left one of its own services to a relay. If the
  next query of that kind that the device hears from that asker still needs the answer, the device
  gives it after its usual wait, whatever a relay says meanwhile. Its own announcement or reply can
  still stand in. That query uses up the chance, whether it needed the answer or not. If two queries
  from one asker are waiting when a relay replies, only the first is left to the relay, and the next
  query after that reply still gets the second chance. This is kept apart for each asker and each
  service, and is forgotten with the name or the power.
- An answer is one service for one query from one device, so an announcement isn't one. It's saved
  only when the service's own device withholds it, or lets one reply serve several askers. What a
  relay holds back for other devices isn't counted, and has no "withholds" line, but what it sends
  counts as sent.
- With `--answer-all`, not even a device's own packet makes it withhold an answer. A relay's copy
  that grows too old, but is renewed by the time that the reply is due, is then sent.

### Pickers
- A picker first asks after 20 to 120 ms. The gaps then double from 1 s to 60 s. It also asks when a
  service has about 20%, 15%, 10% and 5% of its lifetime left.
- A picker is empty while its own device is off. A device that's plugged in again has new pickers,
  which don't know when the old ones last asked, so it can ask twice within a second.
- After a rescan, each picker asks at once, or a second after its last query if that's later, and its
  gaps then double from 1 s again. Rescans that come before that query share it. The device's own
  services and its copies as a relay come back as anyone's would, from the reply to that query.
- The timeline shows a picker as it is once an instant is over. So an entry that's heard again in the
  instant of a rescan isn't shown to go.

### Scenarios and the network
- A packet takes 5 ms. Its sender hears it too, and never misses it, so a device's picker lists its
  own services.
- Each `lose` line has its own chance to lose a packet. Its period includes the start but not the end,
  and goes by when the packet arrives.
- Steps at the same time happen in the order written, before that instant's packets. Joining networks
  that are already joined does nothing.
- Plugging in a device that's on, or turning off one that's off, is a mistake in the scenario. A
  rescan with neither a picker nor power is refused for the picker.
- Kinds, devices and networks are matched exactly. A word with a control character or a mark that
  changes the direction of text is refused.
- A line is split into words as a shell would split it. It's refused for an open quote, or else for a
  backslash at its end that isn't escaped or in a comment, or else for a bad escape in a `$'...'`
  word. Each of those has its own message.

### Studies
- A study takes about as long as its runs' ordinary reports.
- A picker is judged only while its device has power, once all of an instant's events are done, from
  0s up to but not including the end.
- A service is within reach whatever is being lost, even if it's still probing or is on the picker's
  own device.
- A service uses a name from its "offers" line until it's renamed or loses power. So an old entry is
  good again once a restarted service offers the same name. It isn't good just because another
  service of the same device now has that name.
- A join starts a fill only while the picker's device has power, but it does so even if the other
  network has nothing to offer. Starts at one instant are one fill, and there's none if that instant
  leaves the device off. Fills may overlap.
- A fill is `never` if the power goes first, even if it's back in the same instant, or if the run ends
  first, even at 0s.
- An entry that a rescan removes "is gone", and so is no drop-out, unless its lifetime is up at that
  very instant.
