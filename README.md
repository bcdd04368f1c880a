# Sector flight strip handoff

A TCP server for training area controllers. An author loads an airspace and files flights, a
simulator reports their positions, and each sector's console gets a flight's strip just before the
flight enters that sector.

    stet build
    tmp/main --listen 127.0.0.1:9000 --data data

The data folder holds one exercise, which carries on after a restart or an upgrade, even if the
server crashed. Its flights keep the strips that they have, and can be rerouted and rewound. An
earlier build can't read what this one saves, so copy the folder first if you may go back to one.
Use a new folder for the next exercise. There's no sign-in, so listen only where every client is
trusted.

## An example
Connect with any line client, such as `nc 127.0.0.1 9000`, and type what follows each `>`.

    > FIX ALPHA 10,50
    OK
    > FIX BRAVO 90,50
    OK
    > FIX DELTA 150,50
    OK
    > AIRWAY J1 ALPHA BRAVO DELTA
    OK
    > SECTOR EAST 100,0 200,0 200,100 100,100
    OK
    > FILE BAW1 ALPHA J1 DELTA
    OK ALPHA BRAVO DELTA
    > REPORT BAW1 DELTA
    ERR skips-boundary held EAST
    > STRIPS held
    OK 1
    BAW1 EAST BRAVO held
    > REPORT BAW1 BRAVO
    OK released EAST
    > NEXT EAST
    STRIP BAW1 EAST AFTER BRAVO ROUTE ALPHA BRAVO DELTA
    > REROUTE BAW1 BRAVO DCT ALPHA
    OK ALPHA BRAVO ALPHA
    > NEXT EAST
    DROPPED BAW1 EAST

## The protocol
A request is one line of words. A name has 1 to 16 capital letters, digits or hyphens. A point is
`x,y` on a flat map, in whole numbers from -1000000 to 1000000.

A line that's blank, or whose first word begins with `#`, is skipped with no reply, so an exercise
file can be piped in as it is. The limit on a line's length applies to those too.

Every request has to end with a newline, even a file's last. If the sender closes its sending side
in the middle of one, it may have been cut short, so it isn't carried out and gets `ERR no-newline`.

| Request | What it does | Reply |
|-|-|-|
| `FIX name point` | Loads a fix | `OK` |
| `AIRWAY name fix fix…` | Loads an airway, with its fixes in order | `OK` |
| `SECTOR name point point point…` | Loads a sector's boundary. The first corner may be given again at the end, and is then counted once | `OK` |
| `FILE callsign route` | Files a flight | `OK` and every fix of the route |
| `REROUTE callsign route` | Replaces the end of a flight's route | `OK` and every fix of the whole route, then `released sector…` if it released any strips |
| `REPORT callsign fix [visit]` | Reports a position | `OK`, or `OK released sector…` |
| `REWIND callsign [fix [visit]]` | Takes a flight back to an earlier fix | `OK`, or `OK pending sector…` |
| `NEXT sector [seconds]` | Waits in line for the sector's next strip or notice | `STRIP callsign sector AFTER fix ROUTE fix…`, a notice, or `NONE` if the time runs out or the server stops |
| `STRIPS [pending\|released\|held]` | Lists strips | `OK n`, then n lines of `callsign sector fix status`, ending in `sent` once a console has taken the strip |
| `FLIGHT callsign` | Shows a flight's last report and its route | `OK AT fix visit ROUTE fix…`, or `OK ROUTE fix…` if it hasn't reported |

A **route** alternates between fixes and the way to the next one, which is an airway, or `DCT` for a
straight line: `ALPHA J1 DELTA DCT BRAVO`. A bad one gets `ERR route problem position`, where the
position counts the route's tokens from 1. The problem is `not-on-airway`, `unknown-fix`,
`unknown-airway`, `same-fix` (a leg ends where it began), `missing-token` or `too-many-fixes`.

A flight **enters** a sector when it gets inside, off the line, having been outside or having
departed on the line. Touching the line or a corner, flying along it or ending on it enters nothing,
and a flight that reaches the line from inside and comes back in hasn't left. The **crossing** is
where it leaves the line for the inside. Only a sector's first crossing has a strip.

A strip's **boundary fix** is the last fix before the crossing, and reporting it releases the strip.
If the crossing is exactly at a fix, that's the fix before that one, and if it's at the start of the
route, it's the departure fix. A flight's strips are in the order of their boundary fixes, and then
in the order that their sectors were loaded.

Other fixes may go unreported. A report's **visit** counts, from 1, the times that the expanded
route has that fix, and the report then means exactly that place. On `A B C B A`, the way home is
`B 2` and `A 2`. A visit that isn't a whole number from 1 to 500 gets `ERR bad-arguments`.

**Give visits on any route that comes back to a fix.** Without one, a report means a later visit
only if that's the very next fix. So after one missed report on the way back, good ones get
`ERR backwards`. And on `B A B C`, a first report of B that's sent again after A is taken for the
second, and may release a strip early.

A rejected **report** gets one of these:

| Reply | Why | What it holds |
|-|-|-|
| `ERR skips-boundary [held sector…] [taken sector…]` | It's beyond a boundary fix that wasn't reported | Each strip whose fix it skips, unless it's taken |
| `ERR backwards [held sector…]` | It's before the last fix reported | The strips that were to be released next |
| `ERR repeated` | It's the last fix reported | Nothing |
| `ERR off-route` | The route doesn't have that fix, or that visit | Nothing |

`taken` names each taken strip whose fix the report skips, which can only happen after a rewind. The
flight goes on once that fix is reported. `STRIPS` and the log both give the fix.

A **reroute** starts at its first fix: the first visit to that fix at or after the last one
reported, or from the start if none was. The flight keeps its route up to and including that place,
and reports and visits then go by the whole new route. A loaded first fix with no such visit gets
`ERR route not-ahead 1`. Other problems are as in `FILE`, with positions in this request's tokens,
and the limit on fixes applies to the whole route. A reroute that's refused, or that leaves the
route as it was, changes nothing.

Strips that no console has taken become what filing the whole new route would give:
- One that's no longer called for goes, from its queue too.
- One whose boundary fix the flight has reported or passed is released. If it was already waiting,
  it keeps its place and isn't named in the reply.
- Any other is pending, and leaves its queue. But a held strip stays held if its boundary fix is the
  same place, in the part of the route that's kept.

A strip that's taken stays listed as it was, and its sector never gets another for that flight. It
gets a **notice** through `NEXT`, judged on the route from the last reported fix onward, or on all
of it if there's none:

| Notice | When |
|-|-|
| `REVISED callsign sector ROUTE fix…` | Any of that is now inside the sector, off its line. The route is as it stands when the notice is taken |
| `DROPPED callsign sector` | None of it is, but some was before this reroute |
| None | Neither, as when the flight has left the sector |

A notice joins the back of the sector's queue, and is sent once. If that flight's earlier notice is
still waiting there, the new one takes its place. `STRIPS` doesn't list notices.

A **rewind** makes a place on the route the flight's last report, even one that it passed without
reporting. A visit counts as in a report, and without one it's the latest at or before the last
report. With no fix, the flight goes back to before its first report. `FLIGHT`, reports and reroutes
then go on from there. It gets `ERR off-route` if the route doesn't have that fix or visit, and
`ERR not-behind` if the flight hasn't reached it. One that's refused, or that names the place where
the flight is, changes nothing. Otherwise:
- Held strips become pending.
- So does each waiting strip whose boundary fix is now ahead, and it leaves its queue until it's
  released again. Other waiting strips, and all notices, keep their places.
- A strip that's taken stays listed as it was, and is never held or sent again. If its boundary fix
  is now ahead, a report can't skip that while the route still first crosses into the sector there.
- A sector that has taken its strip gets `REVISED` if both of these are true. It's queued like any
  notice, and the reply doesn't name it.
  - Some of the route from the new last report onward, or of all of it if there's none, is inside
    the sector, off its line.
  - A reroute has changed the route since the sector last took the strip or a `REVISED`. Where an
    earlier build's folder doesn't show that, it's taken as true.

A **console** has to keep its connection open until `NEXT` is answered. If it hangs up, or just
closes its sending side, it loses its place, gets no reply and takes no strip. Only `NEXT sector 0`
is served regardless, so use that in a piped script.

A console may send up to **32 KiB ahead**, counting every byte behind a `NEXT` that isn't yet
answered. With more, the server can't tell whether it's still there, so it answers
`ERR too-far-ahead` and takes nothing for that `NEXT`. If the excess arrives while the console
waits, that answer comes at its turn for a strip or a notice. `NEXT sector 0` has no such limit.

These are logged to standard error: rejected routes, held strips, taken strips whose fix a report
skips, and lines with no newline.

These **errors** change nothing: `ERR bad-arguments`, `exists`, `unknown-fix name`, `repeated-fix
name`, `bad-boundary`, `flights-filed`, `unknown-flight`, `unknown-sector` and `over-quota`. After
`ERR unknown-command`, `line-too-long`, `no-newline`, `too-far-ahead`, `busy` or `down`, the server
closes the connection. With `ERR down` or no reply, the request may or may not have taken effect.

The **quotas** are 10,000 fixes, 2,000 airways, 100 sectors of up to 200 corners, 5,000 flights and
50,000 strips. An airway or a route may have 500 fixes, and a line 32 KiB. A server that's full
takes about 300 MB of memory, but give it 1 GB. With 512 MB it still serves, but can't save a
snapshot, so its log keeps growing.

## What's proved
The proofs are about the rules of the exercise in memory. They don't cover passing a request to
those rules, writing a reply or a listing, the connection or the disk. So "taken" and "sent" mean
that a strip was handed off, and not that a console received it. The one thing that's proved of the
connection is that a request is only carried out if it was read as a whole line, with its newline.

The geometry is only tested: whether a point or a route is inside a sector, and where a leg goes in
or out. Each rule below about a crossing or a notice relies on it.

**Routes**
- Every valid route is accepted, and no other. It expands to its departure fix and then, leg by leg,
  the airway's fixes up to the exit in order, or just the exit for `DCT`.
- A rejection gives the position of the first token that has a problem, and a problem that it has.
- A valid route with a new callsign is filed, with exactly those fixes, if the quotas have room.

**Which strips a flight has**
- It has one for each sector that it crosses into, and no others. Each is at the last fix before the
  first crossing, or at the departure fix if there's none before it.
- That stays true whatever is loaded later. After a reroute it's true of the new route, for each
  sector that hasn't taken its strip.
- An early build counted the line as part of the sector. For a flight that it filed, the two rules
  above are proved only once a reroute has changed the route.
- No command changes or removes what's loaded, or removes a flight. Only a reroute changes a route
  or moves a strip, and only a reroute or a rewind takes one back.
- Only a rewind moves a flight back.
- No command removes a taken strip, or changes its boundary fix, its status or its mark as sent.

**Reports**
- Until it's taken, a strip is released exactly when the flight's last report is at or beyond its
  boundary fix.
- A report releases only the strips at its own fix, and none that was released already.
- A report that names its visit is judged at exactly that place, and never moves the flight to
  another. It's accepted if that place is ahead and skips no boundary fix.
- With no visit, a report of the next fix is accepted. So is one further on that skips no boundary
  fix, if the flight hasn't passed that fix before. On a route that comes back to a fix, this may
  not be the visit that the sender meant, so a strip can still be released early.
- Any other report is rejected for the reason in the table above, and holds exactly the strips that
  the table gives. No rejected report moves the flight or releases anything.
- The answer names each strip that the report released or held, once. No other strip changes, in
  that flight or any other.
- One that's rejected for skipping also names exactly the taken strips that it skips, each with its
  fix. So it always names at least one sector.

**Reroutes**
- One is accepted exactly when its flight is filed, its first fix is ahead, its route is valid with
  the fixes that are kept, and there's room for its strips. The route is then the kept part and the
  new one. One that's refused, or that leaves the route as it was, changes nothing.
- It never changes what the flight has flown, how far it has reported, or any other flight.
- A hold is kept exactly as described above, and the answer names each strip that has begun to wait.
- A sector that has taken its strip gets the notice in the table above, and no other sector gets
  one.

**Rewinds**
- One is accepted exactly when its flight is filed and has reached the place that's named, which is
  then its last report. Any other gets the error above. One that's refused, or that names the place
  where the flight is, changes nothing.
- It never moves the flight forward, or changes a route or another flight.
- Exactly the strips described above become pending, and the answer names each once.
- Exactly the sectors described above get `REVISED`. No other notice changes, and nothing else joins
  a queue. So if the flight has moved, each sector that it's still to fly in, and that has taken its
  strip, has been handed the current route or has it waiting. A rewind in an earlier build's log
  gives no notice.
- If it puts a taken strip's boundary fix ahead, that fix has to be reported again, as long as it's
  still the fix before the first crossing into that sector. If it isn't, as after some reroutes,
  that strip stops no report, even one that skips the fix before the new crossing.

**Handoffs**
- A sector's queue has exactly its released strips and its notices that aren't yet sent, once each.
  Each joins at the back, and a reroute or a rewind doesn't reorder those that stay.
- A handoff takes the first in that sector's queue, with its own flight's boundary fix and route as
  they then stand. It finds none only if the queue is empty.
- If that's a strip, the flight has reached its boundary fix, and it hasn't been sent before. It's
  marked as sent, and no other strip changes.
- If it's a notice, that sector has taken the flight's strip. The notice is cleared as it's taken.

No command or listing can make these rules panic, which would end the server. That leaves out
running out of memory, and an overflow of the 64-bit count of changes to the queues.

## What's checked at run time
A snapshot is refused as it's loaded if its queues don't match its strips and notices, its untaken
strips don't match how far their flights have reported, or a route has a fix that isn't loaded. That
adds about a second to a start if all 50,000 strips are waiting in ten queues.

## What's only tested
- Whether a point or any of a route is inside a sector, how a leg comes off its line, the order of a
  flight's strips, and whether a sector's corners make a boundary. All are compared with plain
  models on a small grid.
- That the server passes each request to those rules and writes their answer. It's compared with an
  exercise in memory, through generated reports, reroutes, rewinds, handoffs and restarts.
- That a waiting console is woken for its strip or notice, that a sector's consoles are served in
  line, and that one that hung up before its turn takes nothing, however far ahead it asked.
- That nothing confirmed is lost, and no strip or notice is sent twice, through crashes, power
  failures and a failing disk.
- That an earlier build's exercise keeps its sectors, strips and queues, from its snapshot or its
  log.
- That a file that's cut at any byte has its whole requests carried out, and a cut one reported.
- Which fixes, airways and sectors are refused, which lines are skipped, the listings, the log, the
  timeouts and the sizes of the quotas.
