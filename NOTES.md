# Notes

## Open questions
- **How much lifetime is "enough"?** The spec doesn't say. It's half of the service's full lifetime
  or more, as in Multicast DNS (RFC 6762, section 7.1).
- **Who wins a name?** The spec only asks that both sides agree. The older claim wins, and then the
  device that the scenario lists first. Multicast DNS ranks a claim by whether its probing is over,
  which can change while packets cross, so that for a moment both sides think they've won. Our rank
  never changes. Its price is a clock: on real devices a wrong clock could let a newcomer take a
  name, though both sides would still agree. The simulated devices share one clock.
- **Whose is "another reply"?** Both readings count: the device's own reply to somebody else, and a
  reply from a relay, which is a device that answers for others from what it has overheard.
- **Do devices notice that networks were joined?** They don't. A clash is settled when one of the
  two next speaks, which takes a picker's query. The report lists any clash that's still open.

## Rules that must always hold
1. When two devices hear each other claim one name, both pick the same winner. One keeps the name,
   and the other takes a new one.
2. An expired service never appears in a picker.
3. A device withholds an answer only if the asker's copy or another reply has enough lifetime left.
4. A device probes for a name before it uses it.
5. Once packets get through again, every picker comes to show just the services that it can reach,
   each under a name of its own.
6. A picker never asks more than once a second.
7. The same scenario and seed always give the same report.
