# Reviews

## 2027-01-07, at 2070219
Two bugs, both under load from other players. None was found in the rules of the game, or in what
`unready` does to a grill.

### Bugs
**1. A stranger's nights make everyone else's turns and holds end seconds late.**
- Input: start the server with `--turn-time 10s`. From one address, open 3,000 connections, and have
  each type `join mN eve`, with its own N. ann and bob join `pier`. All 3,000 type `start 5` at
  once, and ann types `start` straight after. Then nobody types anything.
- Right answer: bob is told "ann is out of time." within 11 seconds. NOTES.md says that a turn runs
  at most a second over (and see rule 7), that a hold ends within a second of its 30, and that there
  may be 10,000 markets.
- What it did: he was told after 14.0 seconds. With 300 such nights it took 10.5, with 1,000 it took
  11.3 and 11.6, and with 9,000 it took 20.8. With the default turn and 3,000, it took 184.3.
- A rival can use the time. With 9,000, ann's `divide 1 2 3` was accepted 12.5 seconds into her turn
  of 10. Just before it, `look` answered at once, with "This turn ends in 0 seconds."
- Holds are late too. With `--turn-time 30s` and 3,000, ann was cut off as the night began, and "A
  house cook minds ann's stall." came after 33.9 seconds.

**2. Rivals can still flood a slow reader off the server with `unready`.**
- Input: ann and four rivals with names of 16 characters reach the grills. ann's socket has a
  receive buffer of 4 KB, and she reads a steady 1,000 bytes a second. Each rival sends `ready` and
  `unready` five times a second, on one connection, which the limits allow. Run that for 170
  seconds.
- Right answer: ann stays connected. Rule 8 says that a rival can't get her disconnected by flooding
  her with news. If the rivals are quiet, she stays.
- What it did: the rivals made about 4,600 bytes of news a second. When she had read the backlog, it
  ended in "You fell too far behind.", and her connection was closed. It did so in both runs.
- It takes a slow reader and small buffers. With the loopback's default buffers she wasn't dropped,
  but was 630 KB behind after three minutes, and 3 MB after twenty of a longer turn. A reader of
  20,000 bytes a second kept up.

### For the owner to decide
Each of these was seen, and is allowed or not ruled out by NOTES.md.
- **A stranger who took a seat can close your only paused night.** eve joins ann's market, ann
  starts and is cut off, and eve types `leave` and then deserts 10,005 nights. Seconds later, ann's
  ticket gets "No stall has that ticket." NOTES.md names this case, but rule 11 says "whatever
  strangers do".
- **One address can keep every new market from opening.** It only has to stay connected to all the
  markets that are left of the 10,000. A newcomer then gets "There's no room for another market."
- **A brief drop can cost you the result.** ann says `ready` in the last round and is cut off, and
  bob says `ready`. Her `resume` a moment later gets "No stall has that ticket." and is hung up on,
  so she never learns who won. After an earlier round she's shown the takings, but not the sales.
- **The limit on `unready` can cost you a change of mind** (the open question in NOTES.md). It took
  41 quick reopenings over two connections to be refused, and a rival's `ready` then served the
  crowd. One connection made 600 in a row with no refusal.

### What else was tried
All of it was on the built server, and was as the documents say.
- 150 nights at once, of two to five cooks, with random divisions, practice, puts, flips, `unready`,
  drops and resumes. In all 726 rounds, each forecast's total, sale and scoreboard matched a model
  written for this review, as did each night's winner.
- `unready` before joining, in the draft, twice over, after the house's `ready`, before a drop, and
  as the turn ran out.
- Capitals, tabs, CR LF, bytes that aren't UTF-8, lines of 256 and 257 bytes, the largest numbers,
  bad divisions and tries, news partway through a line, and a half-closed connection.
- A full waterfront of paused nights from 9,999 addresses, with 1,000 connections repeating a
  refused `join`. Another market's turns still ended on time.

## 2027-01-07, second review, at 0d8c98c
This looked where the review above didn't: between nights, the long timers, starting and stopping,
long sessions, and the gaps that NOTES.md names. It found one bug, which is another way to break
rule 8. The code hasn't changed since, so the two bugs above are still open.

### Bugs
**3. Before a night, a stranger can flood a slow reader off the server with `join` and `leave`.**
- Input: ann joins a market whose name has 16 characters, and waits. Her socket has a receive buffer
  of 4 KB, and she reads a steady 1,000 bytes a second. eve takes three more seats, with names of 16
  characters. On two more connections in turn, she joins under a fourth such name and leaves, ten
  times a second in all, which the limits allow. Run that for nine minutes.
- Right answer: ann stays connected (rule 8). With eve seated but quiet, she was still there after
  15 minutes.
- What it did: eve made 1,800 bytes of news a second. After 528 seconds the others were told "ann
  leaves", and her backlog ended in "You fell too far behind." She has no ticket before a night, so
  her seat isn't held.
- If ann stops reading, as when her client is suspended, she's dropped after 209 seconds (both
  runs), with no reason given. With eve quiet, she was still there after 20 minutes.
- Like bug 2, it takes small buffers: with the loopback's defaults she lasted 15 minutes without
  reading. Unlike bug 2, it needs no night and no `unready`.

### For the owner to decide
Each of these was seen, and is allowed or not ruled out by NOTES.md.
- **Some orders can't be filled by any layout.** If a tray's only fat is one chicken, nothing gets
  both sides of a chicken, lobster or octopus to 9-11, or an octopus to 13-15, by a search of every
  layout on every bed of coals. 38 of 3,000 deals for two cooks had such an order, as in "Leila
  octopus 9-11 10,000" at the front of the crowd.
- **A practice `put` can undo your real layout.** ann lays her portion in practice, with skewer 1 on
  b3, and then types `try 1 4 on bob`. Her `put 1 a1` for that grill arrives just after bob's last
  pick, and moves the skewer on her real grill. She's shown the change.
- **A grill that you've laid is forgotten with no warning** at the 20th new `try` after it. Her real
  grill then starts on the first spots.
- **A cook can restart the turn clock while their only rival is cut off.** With 28 of ann's 60
  seconds left, bob dropped. She dropped and resumed, and when he came back she had all 60.
- **Coming back without a ticket is a dead end.** ann ends her client during a night against the
  house, and types `join pier ann` again. She gets "That market's night is under way.", with no word
  of `resume` or the ten minutes. Before a night, her name is refused while her old connection is
  still open.
- **A passer-by can lock your friends out** with `join`, `start` and `leave`, as you wait for them.
- **The example in `help` is never accepted.** `divide 1 2 / 3 5` is refused with two, three, four
  and five cooks.

### What else was tried
All of it was on the built server, and was as the documents say.
- The timers, in real time. A paused night resumed at 598 seconds and was gone at 602. A guest with
  no stall was dropped at 15 minutes, and seated cooks weren't. An unfinished line ended after three
  minutes, with or without news, but not while it was being typed at a key every 25 seconds.
- 180 cooks in 60 markets for eight minutes, with turns of two seconds, night after night. There
  were about 2,000 drops, some by lines that were too long, and many turns ran out. In the text that
  cooks were sent, the dividers, ranges, scoreboards and 1,728 results all added up. Nothing
  panicked, and memory stayed at 11 MB.
- 4,000 connections playing as fast as they could. `look` and `resume` still answered within 0.1
  seconds, and a turn ended on time. With 300 idle nights as well it ran 3 seconds over, as in
  bug 1.
- 40 connections showing one ticket at once, of which just one was left with the stall. Tickets that
  were short, long, in capitals, from another market and from before a restart.
- 14,000 connections at once, 20,000 short visits, a cook who never reads her replies, and a resume
  while another address held every connection that the server would take.
- A line cut short by a drop, which isn't played, lines after `quit`, cooks named `on` and `a`, odd
  numbers and spaces, bad options, a port in use, and SIGTERM, SIGINT, SIGKILL and SIGSTOP in a
  night.
- 400 grills that the house rearranged after a `try` with no put or flip. None had a lower total.
