# Reviews

## 2027-01-07, at 4da16eb (after rewinds)
**No bug found.** There are seven gaps below for the owner to decide.

### What was tried, on the built server
- 1.1 million random filings, reports, reroutes, rewinds, handoffs and listings on 773 charts, with
  3,400 kills and shutdowns. Every reply matched a separate model with exact geometry. The charts
  were small grids, so that routes often met lines and corners, and some spanned the whole map.
- 200 consoles taking strips at once, 900 waiting in line, consoles that hung up with requests
  queued, and rewinds racing with handoffs. 16 kills under load repeated no strip, and undid no
  finished run of reports, rewinds and reroutes. Shutdowns under load lost no strip.
- Every quota at once, with the longest names. Filing 5,000 flights took 4 s, rewinding them 1 s and
  a start after a kill under 1 s. Memory peaked at 430 MB.
- Folders from two earlier builds, after a kill and after a shutdown. A second server on one folder,
  directly and through a link, a folder moved while in use, and files cut, changed or removed.
- CRLF, tabs, bytes that aren't UTF-8, the longest line, a cut line, huge timeouts and HTTP.

### For the owner to decide
Each was seen. The examples use the chart in the rewind ticket: `J1` is `A B C D E`, A, B and W are
in WEST, C and D in EAST, and E in FAR.

1. **A rewind doesn't tell a sector that has taken its strip** (NOTES.md's open question). After
   `FILE T A J1 E`, `REPORT T B`, `NEXT EAST 0` and `REWIND T A`, the reply is a bare `OK`. Neither
   the instructor nor EAST is told that the strip is out too early, and the replay sends EAST
   nothing. `REPORT T C` then gets `ERR skips-boundary`, but nothing is held or logged, so
   `STRIPS held` doesn't show why the flight is stuck. Should the reply or a notice say so?
2. **A replay can fly through a sector that was last told `DROPPED`.** File `A DCT B DCT C DCT B DCT
   C`, report B, take EAST's strip, and report C and `B 2`. Then send `REROUTE T B DCT W` and
   `REWIND T A`. `NEXT EAST 0` gives `DROPPED T EAST`, though the flight is about to cross EAST, and
   nothing follows when it does. Likewise, a sector that got no notice of a reroute, because the
   flight had left it, has the old route during the replay. Should a rewind judge notices afresh?
3. **A strip can be lost for good, and is still listed as sent.** A client that sent `NEXT EAST 0`
   and hung up used one up, and the 16 kills lost 8 of 3,213. A rewind and a replay don't bring one
   back. That follows from "at most once". Should an instructor be able to send one again?
4. **An exercise file's last line is dropped if it has no newline.** Piping in `FIX Z 1,1`, a newline
   and `FIX Y 1,1` gets one `OK` and no error, and Y isn't loaded. README.md says that a file can be
   piped in as it is. Running such a line would be worse, since a cut `REWIND T D` reads as
   `REWIND T`. Should it get an error? A file that starts with a byte order mark does get one,
   `ERR unknown-command`, and loads nothing.
5. **A report with no visit can release a strip early.** On `B DCT A DCT B DCT C`, report B, then A,
   and send the first report again. It gets `OK released EAST`. README.md warns of this. Should a
   visit be required for a fix that the route has twice?
6. **Once a strip is taken, the fix before a new crossing into its sector can be skipped.** After
   the first four requests in 1, send `REROUTE T A DCT W DCT C`. `REPORT T C` gets `OK`, though W was
   never reported, and `STRIPS` still gives B, which is off the route. EAST does get `REVISED`.
   Should W count as a boundary fix?
7. **A log that's cut short can send strips twice.** With the last 40 bytes of a killed server's log
   cut off, as in an unfinished copy, it starts, and hands out a strip that was already taken. It
   only warns on standard error. No crash did this, and damage in the middle of the log or to the
   snapshot stops the start. Should README.md say to stop the server before copying its folder?
