# Sector flight strip handoff

A TCP server for training area controllers. An author loads an airspace and files flights, a
simulator reports their positions, and each sector's console gets a flight's strip just before the
flight enters that sector.

    stet build
    tmp/main --listen 127.0.0.1:9000 --data data

The data folder holds one exercise, which carries on after a restart. Use a new folder for the next
one. There's no sign-in, so listen only where every client is trusted.

## An example
Connect with any line client, such as `nc 127.0.0.1 9000`, and type what follows each `>`.

    > FIX ALPHA 10,50
    OK
    > FIX BRAVO 90,50
    OK
    > FIX DELTA 150,50
    OK
    > AIRWAY J1 ALPHA BRAVO DELTA
    OK
    > SECTOR EAST 100,0 200,0 200,100 100,100
    OK
    > FILE BAW1 ALPHA J1 DELTA
    OK ALPHA BRAVO DELTA
    > REPORT BAW1 DELTA
    ERR skips-boundary held EAST
    > STRIPS held
    OK 1
    BAW1 EAST BRAVO held
    > REPORT BAW1 BRAVO
    OK released EAST
    > NEXT EAST
    STRIP BAW1 EAST AFTER BRAVO ROUTE ALPHA BRAVO DELTA

## The protocol
A request is one line of words. A name has 1 to 16 capital letters, digits or hyphens. A point is
`x,y` on a flat map, in whole numbers from -1000000 to 1000000.

| Request | What it does | Reply |
|-|-|-|
| `FIX name point` | Loads a fix | `OK` |
| `AIRWAY name fix fix…` | Loads an airway, with its fixes in order | `OK` |
| `SECTOR name point point point…` | Loads a sector's boundary, giving each corner once | `OK` |
| `FILE callsign route` | Files a flight | `OK` and every fix of the route |
| `REPORT callsign fix` | Reports a position | `OK`, or `OK released sector…` |
| `NEXT sector [seconds]` | Waits in line for the sector's next strip | `STRIP callsign sector AFTER fix ROUTE fix…`, or `NONE` if the time runs out or the server stops |
| `STRIPS [pending\|released\|held]` | Lists strips | `OK n`, then n lines of `callsign sector fix status`, ending in `sent` once a console has taken the strip |

A **route** alternates between fixes and the way to the next one, which is an airway, or `DCT` for a
straight line: `ALPHA J1 DELTA DCT BRAVO`. A bad one gets `ERR route problem position`, where the
position counts the route's tokens from 1. The problem is `not-on-airway`, `unknown-fix`,
`unknown-airway`, `same-fix` (a leg ends where it began), `missing-token` or `too-many-fixes`.

A strip's **boundary fix** is the last fix before the flight crosses into its sector, and reporting
it releases the strip. Other fixes may go unreported. A rejected **report** gets one of these:

| Reply | Why | What it holds |
|-|-|-|
| `ERR skips-boundary held sector…` | It's beyond a boundary fix that wasn't reported | Each strip whose fix it skips |
| `ERR backwards [held sector…]` | It's before the last fix reported | The strips that were to be released next |
| `ERR repeated` | It's the last fix reported | Nothing |
| `ERR off-route` | It isn't on the route | Nothing |

Rejected routes and held strips are logged to standard error.

These **errors** change nothing: `ERR bad-arguments`, `exists`, `unknown-fix name`, `repeated-fix
name`, `bad-boundary`, `flights-filed`, `unknown-flight`, `unknown-sector` and `over-quota`. After
`ERR unknown-command`, `line-too-long`, `busy` or `down`, the server closes the connection. With
`ERR down` or no reply, the request may or may not have taken effect.

The **quotas** are 10,000 fixes, 2,000 airways, 100 sectors of up to 200 corners, 5,000 flights and
50,000 strips. An airway or a route may have 500 fixes, and a line 32 KiB. A server that's full
takes about 300 MB of memory.

## What's proved
These are about one flight's strips, given their boundary fixes:
- A strip is released exactly when its boundary fix is reported in order, and only a released strip
  can be marked as sent. It can be marked only once.
- A report of the next fix is always accepted. One that goes backwards or skips a boundary fix is
  rejected and holds the strip. No rejected report moves the flight or releases anything.

And these are about routes:
- No route is accepted that joins or leaves an airway at a fix that isn't on it, and a
  `not-on-airway` rejection gives the position of such a fix.
- The stretch between two places on an airway has exactly the fixes from one to the other, in order.

## What's only tested
- Joining those stretches into a whole route, and finding the sectors that it enters and their
  boundary fixes. Both are compared with plain models.
- That each released strip reaches a console of the right sector, in order. Each handoff also checks
  at run time that its strip is released and not yet sent.
- That nothing confirmed is lost, and no strip is sent twice, through crashes, power failures and a
  failing disk.
- The protocol, the listings, the log and the quotas.
