# Sector flight strip handoff

This is a TCP server for training area controllers. It hands each sector's console a flight's strip
just before the flight enters that sector. A strip is a short record of the flight and its route.

Four kinds of client take part in an exercise. An **author** loads the chart and files flights. A
**simulator** reports their positions. Each sector's **console** waits for its strips. An
**instructor** watches the strips, and can reroute a flight or rewind it to an earlier fix.

A strip is **pending** until the flight reports the last fix before the sector, and is then
**released** to that sector's queue. If a report skips that fix or goes backwards, the strip is
**held** until the fix is reported in order. Once a console has **taken** it, it's never sent again.

## Running an exercise
Build the server and start it. There's no sign-in, and any client may use every command, so listen
only where they're all trusted.

    stet build
    tmp/main --listen 127.0.0.1:9000 --data data

The server speaks plain lines of text, so any line client will do. The steps below use the small one
in example/. In a second terminal, write an exercise file and load it.

    cat > exercise.txt <<'END'
    # BAW1 crosses into EAST between BRAVO and DELTA.
    FIX ALPHA 10,50
    FIX BRAVO 90,50
    FIX DELTA 150,50
    AIRWAY J1 ALPHA BRAVO DELTA
    SECTOR EAST 100,0 200,0 200,100 100,100
    FILE BAW1 ALPHA J1 DELTA
    END
    python3 example/client.py 127.0.0.1 9000 < exercise.txt

Each request gets one reply. Check that they all begin with `OK`, since most errors don't stop the
rest of a file.

    OK
    OK
    OK
    OK
    OK
    OK ALPHA BRAVO DELTA

Now run `python3 example/client.py 127.0.0.1 9000`, and type what follows each `>`. You play the
simulator, the instructor and EAST's console. Press Ctrl-D to leave.

    > REPORT BAW1 DELTA
    ERR skips-boundary held EAST
    > STRIPS held
    OK 1
    BAW1 EAST BRAVO held
    > REPORT BAW1 BRAVO
    OK released EAST
    > NEXT EAST
    STRIP BAW1 EAST AFTER BRAVO ROUTE ALPHA BRAVO DELTA
    > REROUTE BAW1 BRAVO DCT ALPHA
    OK ALPHA BRAVO ALPHA
    > NEXT EAST
    DROPPED BAW1 EAST

A real console has a connection of its own, where it sends `NEXT EAST` and waits for the reply.

### Loading a file
- A sender has to stay and read its replies, as example/client.py does, or its file may be only
  partly loaded. So `cat file > /dev/tcp/HOST/PORT` doesn't work.
- A file mustn't begin with a byte order mark. It would get `ERR unknown-command`, and load nothing.
- Every request has to end with a newline, even a file's last.
- Load every sector before the first flight is filed, since that flight would have no strip for a
  later one. Fixes and airways can be added at any time.
- Nothing that's loaded can be changed or removed. No flight can be removed, and a callsign is used
  once in an exercise.

### The data folder
The folder holds one exercise, which carries on after a restart or an upgrade, even if the server
crashed. Use a new folder for the next exercise. Stop the server, as with Ctrl-C, before you copy
its folder, since a log that's cut short can send a strip twice.

The server logs rejected routes, held strips, taken strips whose fix a report skips, and lines with
no newline to standard error.

## Reference

### Requests
A request is one line of words. A name has 1 to 16 capital letters, digits or hyphens. A point is
`x,y` on a flat map, in whole numbers from -1000000 to 1000000. A line that's blank, or whose first
word begins with `#`, is skipped with no reply.

| Request | What it does | Reply |
|-|-|-|
| `FIX name point` | Loads a fix | `OK` |
| `AIRWAY name fix fix…` | Loads an airway, with its fixes in order | `OK` |
| `SECTOR name point point point…` | Loads a sector's boundary. The first corner may be given again at the end, and is then counted once | `OK` |
| `FILE callsign route` | Files a flight | `OK` and every fix of the route |
| `REROUTE callsign route` | Replaces the end of a flight's route | `OK` and every fix of the whole route, then `released sector…` if it released any strips |
| `REPORT callsign fix [visit]` | Reports a position | `OK`, or `OK released sector…` |
| `REWIND callsign [fix [visit]]` | Takes a flight back to an earlier fix | `OK`, or `OK pending sector…` |
| `NEXT sector [seconds]` | Waits in line for the sector's next strip or notice | `STRIP callsign sector AFTER fix ROUTE fix…`, a notice, or `NONE` if the time runs out or the server stops |
| `STRIPS [pending\|released\|held]` | Lists strips | `OK n`, then n lines of `callsign sector fix status`, ending in `sent` once a console has taken the strip |
| `FLIGHT callsign` | Shows a flight's last report and its route | `OK AT fix visit ROUTE fix…`, or `OK ROUTE fix…` if it hasn't reported |

### Routes
A route alternates between fixes and the way to the next one, which is an airway, or `DCT` for a
straight line, as in `ALPHA J1 DELTA DCT BRAVO`. A bad one gets `ERR route problem position`, where
the position counts the route's tokens from 1. The problem is `not-on-airway`, `unknown-fix`,
`unknown-airway`, `same-fix` (a leg ends where it began), `missing-token` or `too-many-fixes`.

### Crossings
A flight enters a sector when it gets inside, off the line, having been outside or having departed
on the line. Touching the line or a corner, flying along it or ending on it enters nothing, and a
flight that reaches the line from inside and comes back in hasn't left. The **crossing** is where it
leaves the line for the inside. Only a sector's first crossing has a strip, so the sector that a
flight departs inside has none unless the flight leaves and comes back.

A strip's **boundary fix** is the last fix before the crossing, and reporting it releases the strip.
If the crossing is exactly at a fix, that's the fix before that one, and if it's at the start of the
route, it's the departure fix. A flight's strips are in the order of their boundary fixes, and then
in the order that their sectors were loaded.

### Reports
A flight has to report its boundary fixes in order, and its other fixes may go unreported. A
rejected report gets one of these replies.

| Reply | Why | What it holds |
|-|-|-|
| `ERR skips-boundary [held sector…] [taken sector…]` | It's beyond a boundary fix that wasn't reported | Each strip whose fix it skips, unless it's taken |
| `ERR backwards [held sector…]` | It's before the last fix reported | The strips that were to be released next |
| `ERR repeated` | It's the last fix reported | Nothing |
| `ERR off-route` | The route doesn't have that fix, or that visit | Nothing |

`taken` names each taken strip whose fix the report skips, which can only happen after a rewind. The
flight goes on once that fix is reported. `STRIPS` and the log both give the fix.

A report's **visit** counts, from 1, the times that the expanded route has that fix, and the report
then means exactly that place. On `A B C B A`, the way home is `B 2` and `A 2`. A visit that isn't a
whole number from 1 to 500 gets `ERR bad-arguments`.

**Give visits on any route that comes back to a fix.** Without one, a report means a later visit
only if that's the very next fix. So after one missed report on the way back, good ones get
`ERR backwards`. And on `B A B C`, a first report of B that's sent again after A is taken for the
second, and may release a strip early.

### Reroutes
A reroute starts at the first visit to its first fix, counting from the last report, or from the
start if there's been none. The flight keeps its route up to and including that place, and
reports and visits then go by the whole new route. A loaded first fix with no such visit gets
`ERR route not-ahead 1`. Other problems are as in `FILE`, with positions in this request's tokens,
and the limit on fixes applies to the whole route. A reroute that's refused, or that leaves the
route as it was, changes nothing.

Strips that no console has taken become what filing the whole new route would give:
- One that's no longer called for goes, from its queue too.
- One whose boundary fix the flight has reported or passed is released. If it was already waiting,
  it keeps its place and isn't named in the reply.
- Any other is pending, and leaves its queue. But a held strip stays held if its boundary fix is the
  same place, in the part of the route that's kept.

### Notices
After a reroute, a strip that's taken stays listed as it was, and its sector never gets another for
that flight. The sector gets a notice through `NEXT` instead. That's judged on the route from the
last reported fix onward, or on all of it if there's none.

| Notice | When |
|-|-|
| `REVISED callsign sector ROUTE fix…` | Any of that is now inside the sector, off its line. The route is as it stands when the notice is taken |
| `DROPPED callsign sector` | None of it is, but some was before this reroute |
| None | Neither, as when the flight has left the sector |

A notice joins the back of the sector's queue, and is sent once. If that flight's earlier notice is
still waiting there, the new one takes its place. `STRIPS` doesn't list notices.

### Rewinds
A rewind makes a place on the route the flight's last report, even one that it passed without
reporting. A visit counts as in a report, and without one it's the latest at or before the last
report. With no fix, the flight goes back to before its first report. `FLIGHT`, reports and reroutes
then go on from there.

A rewind gets `ERR off-route` if the route doesn't have that fix or visit, and `ERR not-behind` if
the flight hasn't reached it. One that's refused, or that names the place where the flight is,
changes nothing. Any other has these effects:
- Held strips become pending.
- So does each waiting strip whose boundary fix is now ahead, and it leaves its queue until it's
  released again. Other waiting strips, and all notices, keep their places.
- A strip that's taken stays listed as it was, and is never held or sent again. If its boundary fix
  is now ahead, a report can't skip that while the route still first crosses into the sector there.
  If the route doesn't, that strip stops no report, even one that skips the fix before a new
  crossing.
- A sector that has taken its strip gets `REVISED` if both of these are true. It's queued like any
  notice, and the reply doesn't name it.
  - Some of the route from the new last report onward, or of all of it if there's none, is inside
    the sector, off its line.
  - A reroute has changed the route since the sector last took the strip or a `REVISED`.

### Consoles
A console has to keep its connection open until `NEXT` is answered. If it hangs up, or just closes
its sending side, it loses its place, gets no reply and takes no strip. Only `NEXT sector 0` is
served regardless, so use that in a piped script.

A console may send up to 32 KiB ahead, counting every byte behind a `NEXT` that isn't yet answered.
With more, the server can't tell whether it's still there, so it answers `ERR too-far-ahead` and
takes nothing for that `NEXT`. If the excess arrives while the console waits, that answer comes at
its turn for a strip or a notice. `NEXT sector 0` has no such limit.

### Errors and closed connections
These errors change nothing: `ERR bad-arguments`, `exists`, `unknown-fix name`, `repeated-fix name`,
`bad-boundary`, `flights-filed`, `unknown-flight`, `unknown-sector` and `over-quota`.

After `ERR unknown-command`, `line-too-long`, `no-newline`, `too-far-ahead`, `busy` or `down`, the
server closes the connection. With `ERR down` or no reply, the request may or may not have taken
effect.

If a sender closes its sending side in the middle of a request, that may have been cut short, so it
isn't carried out and gets `ERR no-newline`. A line that takes over 30 seconds to arrive closes the
connection with no reply.

### Quotas
An exercise may have 10,000 fixes, 2,000 airways, 100 sectors of up to 200 corners, 5,000 flights
and 50,000 strips. An airway or a route may have 500 fixes. A line may have 32 KiB, and that applies
to comments and blank lines too.

A server that's full takes about 300 MB of memory, but give it 1 GB. With 512 MB it still serves,
but can't save a snapshot, so its log keeps growing.

## What's proved
The proofs are about the rules of an exercise in memory. They don't cover passing a request to those
rules, writing a reply or a listing, the connection or the disk. So "taken" means that a strip was
handed off, and not that a console received it. They also rely on the geometry, which is only
tested.

- **Routes.** Every valid route is accepted, and no other. It expands to exactly its legs' fixes, in
  order. A rejection names the first token that has a problem, and a problem that it has. A valid
  route with a new callsign is filed if the quotas have room.
- **Strips.** A flight has one for each sector that it crosses into, at its boundary fix, and no
  others. That stays true whatever is loaded later. After a reroute it's true of the new route, for
  each sector that hasn't taken its strip.
- **Never early.** Until it's taken, a strip is released exactly when the flight's last report is at
  or beyond its boundary fix. A report with no visit may still be taken for a visit that its sender
  didn't mean.
- **Never twice.** A strip is handed off at most once, and no command then removes it or changes how
  it's listed. A sector gets a notice only about a strip that it has taken.
- **Reports, reroutes and rewinds.** Each is accepted or refused as the reference says, and has just
  the effects on strips and notices that it gives. Its answer names each sector that it should,
  once, though their order is only tested. None of them changes another flight.
- **The past.** No command changes or removes what's loaded, or removes a flight. Only a reroute
  changes a route or moves a strip, and it never changes what's been flown. Only a rewind moves a
  flight back, and it never moves one forward. Nothing but these two takes a strip back.
- **No old routes.** After a rewind moves a flight, each sector that it's still to fly in, and that
  has taken its strip, has been handed the current route or has it waiting.
- **Queues.** A sector's queue has exactly its strips and notices that are waiting, once each, in
  the order that they joined. A handoff takes the first, with its flight's boundary fix and route as
  they then stand. It finds none only if the queue is empty.
- **No panics.** No command or listing can make these rules panic, which would end the server. That
  leaves out running out of memory, and an overflow of the 64-bit count of changes to the queues.

One thing is proved of the connection, which is that a request is only carried out if it was read as
a whole line, with its newline.

## What's checked at run time
A snapshot is refused as it's loaded if its queues don't match its strips and notices, its untaken
strips don't match how far their flights have reported, or a route has a fix that isn't loaded. That
adds about a second to a start if all 50,000 strips are waiting in ten queues.

## What's only tested
- The geometry is compared with plain models on a small grid. That covers whether a point or any of
  a route is inside a sector, how a leg comes off its line, the order of a flight's strips, and
  whether a sector's corners make a boundary.
- The server's replies are compared with an exercise in memory, through generated reports, reroutes,
  rewinds, handoffs and restarts.
- A waiting console is woken for its strip or notice, and a sector's consoles are served in line.
  One that hung up before its turn takes nothing, however far ahead it asked.
- Nothing confirmed is lost, and no strip or notice is sent twice, through crashes, power failures
  and a failing disk.
- A file that's cut at any byte has its whole requests carried out, and a cut one reported.
- Tests also cover which fixes, airways and sectors are refused, which lines are skipped, the
  listings, the log, the timeouts and the sizes of the quotas.

To check it all, run `stet prove --thorough` and then `stet test --thorough --scripts`.

## Folders from earlier builds
You can skip this unless you're upgrading. An earlier build's exercise keeps its sectors, strips and
queues, which is only tested, and its flights can be rerouted and rewound. An earlier build may not
be able to read what this one saves, so copy the folder first if you may go back to one.

- The first builds counted the line as part of the sector. A flight that one of them filed keeps the
  strips that it was given, so it may enter a sector with none. What's proved of which strips a
  flight has applies to it only once a reroute has changed its route.
- A rewind that was logged before rewinds gave notices still gives none, so "No old routes"
  leaves it out.
- Where an earlier build's folder doesn't show whether a sector has missed a reroute, it's taken to
  have, so a rewind may send it one `REVISED`.
