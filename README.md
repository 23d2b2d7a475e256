# Night Market Grills

A drafting game for two to five cooks on the Zanzibar waterfront, served over TCP. One cook splits
the tray and picks last. Everyone then lays their share over uneven coals, where dripping fat heats
the spots beside it, and the crowd buys whatever is cooked as they asked. The highest takings win.

## Playing
Build it with `stet build`, start it, and connect with any line-by-line client:

    tmp/main --listen 127.0.0.1:9000
    nc 127.0.0.1 9000

Friends type `join` with the same market's name, and then one of them types `start`. Anyone who
knows the name can join, so on a public server choose one that's hard to guess. To play alone
against two house cooks:

    join pier ann
    start 3
    divide 1 4 7 10 / 2 5 8 11

`rules` explains the game, and `help` lists the commands. A line that begins with `>` asks for your
move, and one with `!` says why a command was refused. As you `put` and `flip` your skewers, you see
how each would come out. Here the mishkaki's fat brings the prawns up to the 9-11 that Asha wants:

    a1 ^   [1 prawns     ]  a2 ^^^ [2 mishkaki** ]  a3 ^^  [3 naan       ]
    b1 ^   [             ]  b2 ^^  [             ]  b3 ^^^ [             ]

    skewer        spot  heat by beat       sides  would please
    1 prawns      a1    1 1 3 3 3 | 3 3 3  11/9   Asha
    2 mishkaki**  a2    3 3 3 3 | 3 3 3 3  12/12  nobody (try 7-9)
    3 naan        a3    2 2 4 4 | 4 4 4 4  12/16  nobody (no orders)
    With no rivals this takes 10,000, from Asha.

`ready` sets your grill, and the last cook's has the crowd served at once. Until then, `unready`
reopens yours as it lies, even if the house said ready for you. Everyone is told, and the crowd
waits until you're ready again or the turn ends. So that nobody is flooded with that news, a stall
can be reopened 40 times at once and then five times a second, which one connection can't exceed.

Until a round's last pick you can practice in secret, whoever's turn it is, though the clock runs
on. `try 1 5 8` lays those skewers on your coals and shows the same forecast, and `try B` does so
for a portion. Add `on ann` to use ann's coals. `put` and `flip` work on the grill that you tried
last. Your latest 20 are kept: `try` alone lists them with their totals, and trying the same skewers
on the same cook's coals brings one back. If one has just your portion on your own coals when the
draft ends, your real grill starts out as that one lies.

A turn lasts three minutes, or from a second to a day with an option such as `--turn-time 90s`.
Games are kept in memory, so they end when the server stops. Connections aren't encrypted.

If you're cut off, connect again and type the `resume` line that you were given when the night
began. Your move waits for 30 seconds, though the turn clock runs on. After that a house cook minds
your stall until you're back, but never rearranges a grill that you've begun to lay. If the night
has ended, the same line gets you its last sales, the takings and the winner, for ten minutes. The
server keeps the results of up to 100,000 nights, and then forgets the oldest. That many take about
100 MB, and over two minutes to play at the server's top speed.

A night with nobody connected is paused for ten minutes, and counts against the network address of
the last player to go. Once there are 10,000 markets, a new one replaces a paused night of the
address that has the most, but never an address's only one. Players who share an address are
counted together.

Once you have a seat, and so long as you read at least 1,000 bytes a second, nothing that others do
gets you disconnected. While you're behind, you're spared news of who came, went or is ready. When
you've caught up, you're told so and shown how things stand. So that very short turns can't bury you
either, the others can't start a night within 30 seconds of the last one's start while you're
behind. A client that reads more slowly, or not at all, may be dropped.

Turns and holds end within a second of their time, however many nights another address runs or
plays. The house needs about a millisecond to move for a night, and serves the addresses with the
fewest overdue nights first. So once more than about 500 nights time out together, the second can't
be kept for an address that has that many, or if they belong to that many addresses. An address's
lines also wait for one another, so a busy one slows the players who share it. Even then, a line
that's over a second late comes after the house's move.

## What's proved
**The draft**
- In a division that's accepted, every skewer on the tray is in exactly one portion. The game never
  refuses the divider one that keeps the rules, whether it lists every portion or leaves the last
  as the rest.
- Cooks take turns to divide, and the divider picks last. On your turn you can have any free
  portion, and each portion goes to exactly one cook.

**From your pick to the crowd**
- Your grill has your own coals and just the skewers of the portion that you picked, however you
  move them. Until you're ready, you can put or flip any of them, and it lies as you asked.
  Where that leaves the others is only tested.
- No beat makes a side less cooked. A side is the total of the heats of its beats, and no beat is
  cooler than the coals.
- The crowd is served when the last cook is ready. It's offered each skewer on each grill once, as
  that cook's, with the sides that it has when the grill is cooked as it was last laid. The rows of
  a grill's forecast have those same sides. Laying the rows out as text is only tested.
- A customer buys only what she ordered, with both sides in her range. No skewer is sold twice, and
  nobody goes hungry while a skewer that suits her goes unsold.
- Your takings are exactly the prices that your customers paid, in a round and over the night.

**Your stall is yours**
- Apart from practice and `unready`, the game takes a move only from a cook that it's waiting for.
  A refused move changes nothing. Until the crowd is served, no move changes another cook's grill,
  or sets or reopens it.
- Your move is made as you asked, and never for another player. Unless a turn has run out, the house
  plays only stalls that have no player and aren't being held for one.
- A put or a flip counts as beginning to lay your grill, and the house then chooses no move for it
  but `ready`. That this lasts for the round, and that the house plays just what it chose, are only
  tested.
- `unready` is accepted just when you're ready, unless you've reopened your stall too often. It
  doesn't change your layout, whether you've begun to lay, or the turn clock. The crowd then waits
  until you say `ready`, or the house or the clock says it for you.
- Being cut off makes no move for you, and your stall is held for 30 seconds. The clock never ends
  that hold early. That nothing else does, and that resuming a paused night renews it, are only
  tested.
- The clock moves for you only once your turn or your hold has run out. How long a turn lasts, and
  that a late grill is cooked as it lies, are only tested.
- Your ticket, the code in your `resume` line, is 16 random bytes. Only the whole of a ticket
  resumes a stall, and it's refused only if it has been used too often. That no two are the same,
  that only you are told yours, and that it gets your own stall are only tested.

**Your grill is secret** (src/secrecy.stet)
- Until the crowd is served, how a rival's grill is laid makes no difference to what `look` shows
  you, to the news of a move, to why your own move is refused, or to a house cook's moves.
- A rival's put or flip makes no news. An `unready`, yours or theirs, sends you nothing that depends
  on their grill.

**Practice**
- Until the last pick, the game lets any cook try one to six different skewers of the tray, or any
  portion, on any cook's coals. The grill has just those skewers and those coals. If it's still kept
  from an earlier try, it comes back as it lay.
- Nobody has more than 20 practice grills. That your latest 20 are kept is only tested.
- A try, or a put or a flip during the draft, changes nothing in the game but your own practice. It
  sends nobody else anything, and leaves the turn clock alone.
- If you have a practice grill with just your portion on your own coals, your real grill starts as
  that one lies. You've begun to lay only if you put or flipped on that one. Nobody starts out
  ready, and no practice grill outlasts the draft.
- A practice forecast's rows have the sides that its grill would come off with, and its total comes
  from offering the crowd just those skewers. That the printed total is what you'd then take with no
  rivals is only tested.
- A rival's practice makes no difference to your own, to the round as `look` describes it, to the
  news of a move, to why a division or a pick is refused, or to how the house divides and picks.
  After the last pick, its only trace is in their own grill, which is secret as above. See
  src/practice_secrecy.stet.

**A full waterfront**
- The paused night that's chosen to close is never its address's only one. It's the longest deserted
  of the addresses that have the most, and there's a choice whenever an address has two. Listing the
  paused nights with their addresses, and closing the chosen one, are only tested.

**Where the proofs stop**
- Reading your line, finding your market and delivering the replies are only tested. So is that
  every move reaches the game, and that a `try` reaches it with the skewers and coals that you
  named.
- What a put, a flip or an `unready` sends, and that it leaves the clock alone, is proved of the
  move itself. That the server sends nothing more and adds no time as it handles one is only tested.
- For `unready` and `resume`, how often is too often is only tested. So is that a rival's don't
  count against you, and that one connection can't reach the limit on `unready`.
- Secrecy is proved for one move or `look` at a time, if a connection has only one stall. That
  nothing else that you're sent gives away a grill or a practice is only tested. The proofs say
  nothing of how long a reply takes, or of the limit on `unready`.
- No proof covers a command that panics, which means that it fails one of the server's own checks.

## What's only tested
- That the text matches the game. Random nights are followed through the text that players are
  sent: coals, portion, last forecast, sales, scoreboard and winner. test/run.stet audits the sales
  of forty nights at once on the built server.
- That a grill stays secret from the line typed to the outbox, while cooks also leave, are cut off,
  resume and run out of time. Two waterfronts that differ in one grill, or in one cook's practice,
  have to send everyone else the same text.
- Where a practice grill's skewers lie and which grills are kept, which are compared with a plain
  model, and that they outlast a drop, a pause and `leave`.
- That everyone who didn't leave can get a night's result, however it ended, and for how long.
- That a connection has only one seat, and what happens when players act at once.
- That a turn or a hold ends within a second of its time, and when tickets expire. Who moves when,
  however cooks come and go, is compared with a plain model. test/busy.py times turns and holds on
  the built server beside a stranger's 9,000 nights, and needs 10,000 open files and 127.0.0.4.
- That a stranger can't close your paused night. test/stranger.py deserts 10,050 nights on the built
  server, and needs Python 3 and the loopback addresses 127.0.0.1 to 127.0.0.3.
- That others can't flood you off the server, however many connections they open, and what you're
  spared while you're behind. src/slow_reader.tests reads 1,000 bytes a second on a simulated
  network. On the built server, test/fickle.py has four rivals repeat `ready` and `unready`, and
  slow/reader.py floods slow readers for nine minutes, so it has to be run by hand.
- That every order can be filled on some cook's coals, by a search of the layouts of 12,000 deals.
- How much heat a flare-up adds and where, which is compared with a plain model.
- Which of several suitable skewers a customer prefers, the number of rounds, the deal and its
  prices, the limits, and that the house cook's moves are allowed.

Indexes and the like are checked at run time. If one fails, that command changes nothing and only
its connection ends.
