# Reviews

## 2027-01-07, at 5d4f027 (a second look)
**One bug found,** which only a console that asks far ahead can meet. There are also six more gaps
for the owner to decide. The examples use the chart in the rewind ticket: `J1` is `A B C D E`, A, B
and W are in WEST, C and D in EAST, and E in FAR.

### The bug
**A console that has hung up still uses up a strip, if it had sent many `NEXT`s ahead.**

Input: load the chart and send `FILE T A J1 E`. Start a console that asks for every strip, and stop
both of its processes a second later:

    bash -c "exec 3<>/dev/tcp/127.0.0.1/9000; yes 'NEXT EAST' >&3 & cat <&3"

A second console then sends `NEXT EAST 3`, and another client sends `REPORT T B`.

The right answer: the second console gets `STRIP T EAST AFTER B ROUTE A B C D E`. README.md says that
a console that hangs up "loses its place, gets no reply and takes no strip", and sets no limit on
asking ahead. NOTES.md allows a loss if the connection fails just then, if the network is lost
unnoticed, or after `NEXT sector 0`. This console closed its connection long before the release.

What it did: the report got `OK released EAST`, and the second console got `NONE`. `STRIPS` listed
`T EAST B released sent`, and nothing was logged. So EAST never gets T's strip. It happened in all 8
tries, with the report from 1 second to 5 minutes after the hang-up. It also happened when a client
sent 20,000 lines of `NEXT EAST` and closed its socket, but not with 15,000 or fewer.

### What else was tried, on the built server
- 160,000 routes through winding sectors of up to 200 corners, skewed and stretched over the map,
  with fixes on their lines and corners, and just off them. Every strip matched an exact model.
- 390 exercises carried through some of five earlier builds and on to this one, with 270,000 random
  requests. A copy that was always killed answered as one that was always shut down, and no strip
  changed at a start or went out twice. Three earlier builds refused today's folder and left it whole.
- Every quota at once with `STET_MEMORY` at 512M and at 1G, through handoffs, rewinds, reroutes,
  restarts and 40 listings at once. It did as README.md says. With 100 nested sectors of 200 corners
  and routes of 500 fixes, a filing, a reroute or a rewind took about 50 ms.
- A disk that refused writes and then recovered, syncs of up to 1.5 s, a folder deleted while in use,
  one folder inside another, a blocked, closed or full standard error, and five kinds of signal.
- 1,000 consoles polling one sector, none of which got `NONE` too soon. A listener with no room left.
  An hour of real time, for waiting consoles and silent clients. Odd comments, spaces and numbers.

### For the owner to decide
Each was seen, and none is in the review below.

1. **A file that's piped in by a sender that doesn't read the replies is only partly loaded.**
   `cat file > /dev/tcp/127.0.0.1/9000` loaded 2 of 10 `FIX` lines. `cat` succeeded, and nothing was
   logged. Should README.md say that the sender has to stay and read?
2. **One bad `SECTOR` line in a file spoils the folder.** Give EAST's first corner again at the end,
   as many map formats do. That line gets `ERR bad-boundary`, but the file goes on and files its
   flights, with no strips for EAST. The corrected line then gets `ERR flights-filed`, so the author
   needs a new folder. Should a closing corner be accepted?
3. **A notice can go to a console that doesn't have the strip.** One EAST console took T's strip, and
   another had waited longer when `REROUTE T B DCT W` came. The second got `DROPPED T EAST`, and the
   first got nothing. NOTES.md has this rule. Should each of a sector's consoles be told?
4. **A reroute that's sent again can add a loop.** After `FILE T A J1 E`, send `REROUTE T B DCT W DCT
   B DCT C`, `REPORT T W`, and the same reroute again, as if its reply had been lost. The route
   becomes `A B W B W B C`. That follows the ticket. Should a reroute be able to name its visit?
5. **An early build's flight can still enter a sector with no strip.** With L at 100,50, have the build
   at 5af621d file `L DCT C DCT D`, and then upgrade. EAST gets nothing, even after a rewind or a
   reroute to the same route, and nothing points the flight out. Should a start warn of such flights?
6. **A pause of 30 s in the middle of a line closes the connection,** with no reply. One stray space
   after a newline is enough. NOTES.md gives only the limit of an hour. Should it give this one too?

## 2027-01-07, at 4da16eb (after rewinds)
**No bug found.** There are seven gaps below for the owner to decide.

### What was tried, on the built server
- 1.1 million random filings, reports, reroutes, rewinds, handoffs and listings on 773 charts, with
  3,400 kills and shutdowns. Every reply matched a separate model with exact geometry. The charts
  were small grids, so that routes often met lines and corners, and some spanned the whole map.
- 200 consoles taking strips at once, 900 waiting in line, consoles that hung up with requests
  queued, and rewinds racing with handoffs. 16 kills under load repeated no strip, and undid no
  finished run of reports, rewinds and reroutes. Shutdowns under load lost no strip.
- Every quota at once, with the longest names. Filing 5,000 flights took 4 s, rewinding them 1 s and
  a start after a kill under 1 s. Memory peaked at 430 MB.
- Folders from two earlier builds, after a kill and after a shutdown. A second server on one folder,
  directly and through a link, a folder moved while in use, and files cut, changed or removed.
- CRLF, tabs, bytes that aren't UTF-8, the longest line, a cut line, huge timeouts and HTTP.

### For the owner to decide
Each was seen. The examples use the chart in the rewind ticket: `J1` is `A B C D E`, A, B and W are
in WEST, C and D in EAST, and E in FAR.

1. **A rewind doesn't tell a sector that has taken its strip** (NOTES.md's open question). After
   `FILE T A J1 E`, `REPORT T B`, `NEXT EAST 0` and `REWIND T A`, the reply is a bare `OK`. Neither
   the instructor nor EAST is told that the strip is out too early, and the replay sends EAST
   nothing. `REPORT T C` then gets `ERR skips-boundary`, but nothing is held or logged, so
   `STRIPS held` doesn't show why the flight is stuck. Should the reply or a notice say so?
2. **A replay can fly through a sector that was last told `DROPPED`.** File `A DCT B DCT C DCT B DCT
   C`, report B, take EAST's strip, and report C and `B 2`. Then send `REROUTE T B DCT W` and
   `REWIND T A`. `NEXT EAST 0` gives `DROPPED T EAST`, though the flight is about to cross EAST, and
   nothing follows when it does. Likewise, a sector that got no notice of a reroute, because the
   flight had left it, has the old route during the replay. Should a rewind judge notices afresh?
3. **A strip can be lost for good, and is still listed as sent.** A client that sent `NEXT EAST 0`
   and hung up used one up, and the 16 kills lost 8 of 3,213. A rewind and a replay don't bring one
   back. That follows from "at most once". Should an instructor be able to send one again?
4. **An exercise file's last line is dropped if it has no newline.** Piping in `FIX Z 1,1`, a newline
   and `FIX Y 1,1` gets one `OK` and no error, and Y isn't loaded. README.md says that a file can be
   piped in as it is. Running such a line would be worse, since a cut `REWIND T D` reads as
   `REWIND T`. Should it get an error? A file that starts with a byte order mark does get one,
   `ERR unknown-command`, and loads nothing.
5. **A report with no visit can release a strip early.** On `B DCT A DCT B DCT C`, report B, then A,
   and send the first report again. It gets `OK released EAST`. README.md warns of this. Should a
   visit be required for a fix that the route has twice?
6. **Once a strip is taken, the fix before a new crossing into its sector can be skipped.** After
   the first four requests in 1, send `REROUTE T A DCT W DCT C`. `REPORT T C` gets `OK`, though W was
   never reported, and `STRIPS` still gives B, which is off the route. EAST does get `REVISED`.
   Should W count as a boundary fix?
7. **A log that's cut short can send strips twice.** With the last 40 bytes of a killed server's log
   cut off, as in an unfinished copy, it starts, and hands out a strip that was already taken. It
   only warns on standard error. No crash did this, and damage in the middle of the log or to the
   snapshot stops the start. Should README.md say to stop the server before copying its folder?
