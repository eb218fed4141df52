# Notes

## Open questions
None.

## Rules that must always hold
They hold with `--answer-all` too.

1. When two devices hear each other claim one name, both pick the same winner. One keeps the name,
   and the other takes a new one. But a name can be left to nobody if it has three or more rivals,
   and the winner restarts just as it wins. Its claim is then the newest, so it may yield to a rival
   that has just given way to a third, which no device can know. The rivals still end up with names
   of their own.
2. An expired service never appears in a picker.
3. A device withholds an answer only if the asker's copy or another reply has enough lifetime left.
   That goes for a relay's answers too. It never withholds its own service twice running from one
   asker because of a relay.
4. A device probes for a name before it uses it.
5. Once packets get through again, every picker comes to show just the services that it can reach,
   each under a name of its own. Counted from the last lost packet or step of the scenario:
   - A service that has its name appears within 60.135 s.
   - A clash on a network with a picker of that kind is settled within 60.135 s, whatever the
     lifetimes. The loser then has to probe for a new name.
   - A service whose device has gone leaves within its lifetime.
   - All of that is over within the longest lifetime of the picker's kind or, if it's more, 61 s
     and a second for each service of the kind.
6. A picker never asks more than once a second, however often it's rescanned.
7. The same scenario, seed and options always give the same report.
8. Every figure in a study follows from the ordinary reports of its seeds, except where a report
   can't tell apart two services of one name on one device. Measuring never changes a run, and no
   run affects another.
9. While a picker lacks a good entry for a service within reach, that time counts as missing and
   wrong, and no fill ends.
10. After a rescan, a picker shows only services that it has heard of since. It still remembers
    goodbyes, so a relay can't bring back a service whose goodbye it has heard.
11. No rescan goes without a query after it, unless the power goes or the run ends first.
12. A device that has shut down has said goodbye for the last name that each of its services used.
13. The timeline leaves every picker just as the last list shows it.

## Other rules
- "Enough lifetime" is half of the service's full lifetime or more, as in Multicast DNS (RFC 6762,
  section 7.1).
- "Another reply" is either the device's own reply to somebody else, or a reply from a relay, which is
  a device that answers for others from what it has overheard.
- The older claim wins a name, and then the device that the scenario lists first. The devices share
  one clock.
- Devices don't notice that networks were joined. A clash between them is settled when one of the two
  next speaks or a picker of that kind asks, so with no such picker it can stay open. The report lists
  any clash that's still open.
- A replacement doesn't push an unplugged device out of pickers, so a picker can show both under one
  name until the old one's lifetime runs out or the picker is rescanned.
- A packet takes 5 ms. Its sender hears it too, and never misses it, so a device's picker lists its
  own services.
- A device waits up to 250 ms, probes three times 250 ms apart, and 250 ms later announces twice, a
  second apart.
- Names clash only within a kind, and whatever their case, the spaces at their ends, or how an accent
  was typed. Kinds, devices and networks are matched exactly. A word with a control character or a
  mark that changes the direction of text is refused.
- In a name, a run of white space of any kind counts as one ordinary space, ‘ and ’ count as ', and
  I, İ and ı count as i, whatever the language. So does an i with a separately typed dot above, which
  is İ in lower case. Other accents count. This goes for clashes, a picker's order and a study's
  `doubled`, but a name is always shown as it was typed.
- A loser takes "Name (2)", then "Name (3)". The number always goes after the whole chosen name, so
  "TV (2019)" becomes "TV (2019) (2)".
- A device keeps a new name through a loss of power, but its claim then starts afresh, so it loses to
  anyone who took the name meanwhile.
- For 10 ms after it loses power, a device neither probes nor gives up a name, however soon it's
  plugged in again. A rival that it hears then may already have given way to it.
- Until a clash is settled, a picker shows both services, each with its device.
- A picker first asks after 20 to 120 ms. The gaps then double from 1 s to 60 s. It also asks when a
  service has about 20%, 15%, 10% and 5% of its lifetime left.
- A device that's plugged in again has new pickers, which don't know when the old ones last asked.
  So it can ask twice within a second.
- A rescan empties each of the device's pickers. Each asks at once, or a second after its last query
  if that's later, and its gaps then double from 1 s again. Rescans that come before that query share
  it.
- A rescanned picker also remembers which of a service's claims is the latest. So a relay can't bring
  back one from before a renaming or a restart, even if the picker heard no goodbye for it.
- A rescan keeps the device's names, the answers that it owes and its copies as a relay. Its pickers
  get those names and copies back as anyone's would, from the reply to their query.
- The timeline shows a picker as it is once an instant is over. So an entry that's heard again in the
  instant of a rescan isn't shown to go.
- An entry whose lifetime runs out exactly at the end gets its "has expired" line at that time.
  Nothing else happens at the end: no packet is sent or arrives.
- At a shutdown, each service says goodbye for the last name that it used, unless it has already said
  goodbye for that use. It does so even if it's probing, has lost power since, or was renamed while
  probing. A service that has never used a name says nothing.
- A device's goodbyes go out in the order of its services. A goodbye removes only its own service, so
  another that has taken the name meanwhile stays listed.
- A lifetime under 5 s is refused, since a picker that asks once a second couldn't be sure to renew it.
- An unplugged device stays in pickers until its lifetime runs out, and a relay may answer for it
  until half is gone. A picker is empty while its own device is off.
- A device replies within 20 to 120 ms, and a relay within 14 ms, so that one packet of the relay's
  saves everyone else's.
- If a device withheld its own service because of a relay's reply, and the next query of that kind
  that it hears from the same device still needs it, it answers after its usual wait, whatever a relay
  says meanwhile. Its own announcement or reply can still stand in. That next query wipes the slate,
  whether it needed the answer or not. This is kept apart for each asker and each service, and is
  forgotten with the name or the power. It doesn't apply to a relay's answers for others.
- If two queries from one device are waiting when a relay replies, which takes a picker that restarts
  within 120 ms of asking, only the first is left to the relay. The next query after that reply is
  answered too, if it needs to be.
- A relay's copy with under half of its lifetime left isn't an answer: it isn't sent, even if it
  had enough when the query came.
- A device defends a name that it uses by announcing it at once, unless it did so in the last 5 ms.
  One announcement answers every rival that's heard by the time that it arrives.
- Nobody yields a name to a claim that's relayed, or listed in a query. A device that uses the name
  defends it, so that a live rival responds. It does so however much lifetime the copy has left, and
  even if the rival has gone. The query is answered as usual.
- An answer is one service for one query from one device. It's saved only when the service's own
  device withholds it, for either reason, or lets one reply serve several askers. What a relay holds
  back for other devices isn't counted, and has no "withholds" line, but what it sends counts as sent.
- Announcements aren't counted as answers, but one can save an answer as another reply does. An answer
  that's dropped because its name or the power was lost is neither sent nor saved.
- Steps at the same time happen in the order written, before that instant's packets. Plugging in a
  device that's on, or turning off one that's off, is a mistake in the scenario. Joining networks
  that are already joined does nothing.
- Rescanning a device that browses nothing is a mistake too ("has no picker"), and otherwise so is
  rescanning one that has no power at that step ("is off by then").
- A line is split into words as a shell would split it. It's refused for an open quote, or else for a
  backslash at its end that isn't escaped or in a comment, or else for a bad escape in a `$'...'`
  word. Each of those has its own message.
- Each `lose` line has its own chance to lose a packet. Its period includes the start but not the end,
  and goes by when the packet arrives.
- With `--answer-all`, neither the asker's copy nor any packet, even the device's own, makes a device
  or a relay withhold an answer. The only saving is that one reply serves all the askers that are
  waiting. An answer is still dropped if it can't be given when the reply is due, and a relay's copy
  that grows too old but is renewed by then is sent.

## Rules of a study
- A study takes about as long as its runs' ordinary reports.
- A picker is judged only while its device has power, once all of an instant's events are done, from
  0s up to but not including the end.
- A service of its kind is within reach if its device has power and is on the picker's network or one
  joined to it, whatever is being lost. That includes the device's own, and one that's still probing.
- An entry is good if its service is using that name now: from its "offers" line until it's renamed
  or loses power. So an old entry is good again once a restarted service offers the same name. It
  isn't good just because another service of the same device now has that name.
- A fill starts whenever the device gets power or is rescanned, and whenever a join enlarges its
  network while it has power, even by a network with nothing to offer. Starts at one instant are one
  fill, and there's none if that instant leaves the device off. Fills may overlap.
- A fill is `never` if the power goes first, even if it's back in the same instant, or if the run ends
  first, even at 0s.
- A drop-out is a "has expired" line for an entry that's good, in a picker that has power, once that
  instant's events are done. An entry that a rescan removes "is gone", and so isn't one, unless its
  lifetime is up at that very instant. Nor is a line at the end, which a study stops short of.
