# Reviews

## 2027-01-07, at 2070219
Two bugs, both under load from other players. None was found in the rules of the game, or in what
`unready` does to a grill.

### Bugs
**1. A stranger's nights make everyone else's turns and holds end seconds late.**
- Input: start the server with `--turn-time 10s`. From one address, open 3,000 connections, and have
  each type `join mN eve`, with its own N. ann and bob join `pier`. All 3,000 type `start 5` at
  once, and ann types `start` straight after. Then nobody types anything.
- Right answer: bob is told "ann is out of time." within 11 seconds. NOTES.md says that a turn runs
  at most a second over (and see rule 7), that a hold ends within a second of its 30, and that there
  may be 10,000 markets.
- What it did: he was told after 14.0 seconds. With 300 such nights it took 10.5, with 1,000 it took
  11.3 and 11.6, and with 9,000 it took 20.8. With the default turn and 3,000, it took 184.3.
- A rival can use the time. With 9,000, ann's `divide 1 2 3` was accepted 12.5 seconds into her turn
  of 10. Just before it, `look` answered at once, with "This turn ends in 0 seconds."
- Holds are late too. With `--turn-time 30s` and 3,000, ann was cut off as the night began, and "A
  house cook minds ann's stall." came after 33.9 seconds.

**2. Rivals can still flood a slow reader off the server with `unready`.**
- Input: ann and four rivals with names of 16 characters reach the grills. ann's socket has a
  receive buffer of 4 KB, and she reads a steady 1,000 bytes a second. Each rival sends `ready` and
  `unready` five times a second, on one connection, which the limits allow. Run that for 170
  seconds.
- Right answer: ann stays connected. Rule 8 says that a rival can't get her disconnected by flooding
  her with news. If the rivals are quiet, she stays.
- What it did: the rivals made about 4,600 bytes of news a second. When she had read the backlog, it
  ended in "You fell too far behind.", and her connection was closed. It did so in both runs.
- It takes a slow reader and small buffers. With the loopback's default buffers she wasn't dropped,
  but was 630 KB behind after three minutes, and 3 MB after twenty of a longer turn. A reader of
  20,000 bytes a second kept up.

### For the owner to decide
Each of these was seen, and is allowed or not ruled out by NOTES.md.
- **A stranger who took a seat can close your only paused night.** eve joins ann's market, ann
  starts and is cut off, and eve types `leave` and then deserts 10,005 nights. Seconds later, ann's
  ticket gets "No stall has that ticket." NOTES.md names this case, but rule 11 says "whatever
  strangers do".
- **One address can keep every new market from opening.** It only has to stay connected to all the
  markets that are left of the 10,000. A newcomer then gets "There's no room for another market."
- **A brief drop can cost you the result.** ann says `ready` in the last round and is cut off, and
  bob says `ready`. Her `resume` a moment later gets "No stall has that ticket." and is hung up on,
  so she never learns who won. After an earlier round she's shown the takings, but not the sales.
- **The limit on `unready` can cost you a change of mind** (the open question in NOTES.md). It took
  41 quick reopenings over two connections to be refused, and a rival's `ready` then served the
  crowd. One connection made 600 in a row with no refusal.

### What else was tried
All of it was on the built server, and was as the documents say.
- 150 nights at once, of two to five cooks, with random divisions, practice, puts, flips, `unready`,
  drops and resumes. In all 726 rounds, each forecast's total, sale and scoreboard matched a model
  written for this review, as did each night's winner.
- `unready` before joining, in the draft, twice over, after the house's `ready`, before a drop, and
  as the turn ran out.
- Capitals, tabs, CR LF, bytes that aren't UTF-8, lines of 256 and 257 bytes, the largest numbers,
  bad divisions and tries, news partway through a line, and a half-closed connection.
- A full waterfront of paused nights from 9,999 addresses, with 1,000 connections repeating a
  refused `join`. Another market's turns still ended on time.
