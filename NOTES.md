# Notes

## Open questions about the spec
None.

## Rules that must always hold
1. A flight has one strip for each sector that it crosses into, at the fix before the first
   crossing, and no other. But a strip that a console has taken stays as it was, and a flight that
   an earlier build filed keeps the strips that it was given until a reroute changes its route.
2. A strip is released as soon as the flight has reached that fix, on its route as it then stands,
   and no sector gets it before then. A flight has reached a fix once a report of that one or a
   later one is accepted, until a rewind takes it back before that fix.
3. No sector gets the same flight's strip twice, even after a reroute, a rewind or a crash.
4. A report that goes backwards or skips a boundary fix is rejected and holds the strip, unless a
   console has taken it. It never moves the flight or releases anything.
5. A report that names its visit is never taken for another visit.
6. An airway leg has exactly the airway's fixes from its entry to its exit, in order. A route that
   names a fix that isn't on its airway is rejected with the position of that token.
7. Only a reroute changes a route or moves a strip, and it never changes what the flight has flown
   or how far it has reported. Only a rewind moves a flight back, and it never moves one forward or
   changes another flight. Nothing but these two takes a strip back.
8. No sector gets a notice about a flight whose strip it hasn't taken.
9. After a rewind moves a flight, each sector that it's still to fly in, and that has taken its
   strip, has the current route or has it waiting.
10. A console that closed its connection before a strip was released doesn't use it up, however far
    ahead it asked with a `NEXT` that waits.
11. A line with no newline is never carried out.
12. Whatever the server has confirmed is still there after a crash or a restart.

## Other rules
- A flight flies straight from fix to fix, so it may enter a sector where it has no fix.
- If a crossing is at a point that two fixes in a row share, the strip is at the fix before both.
- Sectors may overlap or leave gaps, but a boundary may not touch or cross itself.
- An airway runs both ways. If a leg's exit is listed before its entry, the leg has the fixes
  between them in the opposite order.
- An airway can't list a fix twice, or be named `DCT`.
- If a sector has several consoles, only the one that has waited longest gets each strip or notice,
  even if another took the strip that a notice is about.
- A notice is never taken back. It still goes out if the flight has since left the sector, and a
  later reroute that gives that sector no notice leaves it waiting.
- A sector counts as having missed a reroute even if a later one put the route back as it was.
- A lost strip is better than a repeated one, and consoles don't confirm strips. A strip is saved as
  sent before it's written to the console, so it's lost, and still listed as sent, if the
  connection, the server or the disk fails just then. The same goes for a console that has lost its
  network unnoticed, or hung up after `NEXT sector 0`. A notice can be lost in the same ways.
- A connection that begins like an HTTP request is closed with no reply, since a web page may have
  sent it. That includes a first line such as `# see HTTP/1.1`.
- A connection is closed after an hour of silence, unless it's a console that's waiting.
- A client that closes its sending side behind a `NEXT` that waits has hung up, so nothing after
  that `NEXT` is answered, not even with `ERR no-newline`.
