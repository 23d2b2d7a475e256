# Night Market Grills

Night Market Grills is a drafting game for two to five cooks on the Zanzibar waterfront. This
program is its server, and players reach it over TCP with any line-by-line client.

In each round, one cook splits a tray of skewers into portions and picks last. Everyone then lays
their share over uneven coals, where dripping fat heats the spots beside it, and the crowd buys
whatever is cooked as they asked. The cook with the highest takings wins the night.

## Play a round
Build the server and start it:

    stet build
    tmp/main --listen 127.0.0.1:9000

Connect from another terminal, for example with `nc 127.0.0.1 9000`, and type these lines. They play
one round against two house cooks, whose moves the server makes.

    join pier ann
    start 3
    try 1 5 8
    put 8 b1
    flip 1 5
    divide 1 5 8 / 2 4 7 10
    ready

1. `join` seats you as ann in a market called pier, and `start 3` begins a night for three cooks.
   You're shown the crowd's orders, everyone's coals and a tray of 11 skewers.
2. `try` lays three of those skewers on a practice grill. `put` moves skewer 8 to spot b1. A grill
   cooks for eight beats, and `flip` has skewer 1 turned over after the fifth.
3. `divide` makes two portions, and the skewers that are left make the third. The house cooks pick,
   and you're given the last portion. You can now `put` and `flip` its skewers on your real grill.
4. `ready` sets your grill. The crowd is served, you're shown the takings, and round 2 begins.

Those lines are accepted on any deal. The foods, the coals, the orders and the portion that you're
left all vary, and so does the forecast that follows each `try`, `put` and `flip`. On one deal,
`flip 1 5` got this one, where the mishkaki's fat heats the prawns enough to please Mei:

    Practice on ann's coals:
      a1 ^   [1 prawns     ]  a2 ^^^ [5 octopus    ]  a3 ^^^ [             ]
      b1 ^^  [8 mishkaki** ]  b2 ^   [             ]  b3 ^^  [             ]

      skewer        spot  heat by beat       sides  would please
      1 prawns      a1    1 1 1 3 3 | 3 3 3  9/9    Mei
      5 octopus     a2    3 3 3 3 | 3 3 3 3  12/12  Tatu
      8 mishkaki**  b1    2 2 2 2 | 2 2 2 2  8/8    nobody (try 9-11, 10-12, 12-14)
    With no rivals this takes 13,000, from Tatu, Mei.

A line that begins with `>` asks for your move, and one that begins with `!` says why a command was
refused. Type `rules` to learn the game, and `help` to list the commands.

## More for players
**Playing with friends.** Each of you types `join` with the same market's name, and then any of you
types `start`. Anyone who knows the name can join, so on a public server choose one that's hard to
guess.

**The turn clock.** A turn lasts three minutes, unless the host chose otherwise. When it runs out,
the house divides or picks for you, and your grill is cooked as it lies.

**Changing your mind.** The last cook's `ready` has the crowd served at once. Until then, `unready`
reopens your grill as it lies, even if the house said ready for you. Everyone is told, and the crowd
waits until you're ready again or the turn ends.

**Practice.** Until a round's last pick you can practice in secret, whoever's turn it is, though the
clock runs on. `try` takes one to six skewers, or a portion as in `try B`. Add `on bob` to use bob's
coals. `put` and `flip` work on the grill that you tried last. Your latest 20 are kept until the
draft ends, even if you're cut off or leave. `try` alone lists them with their totals, and trying
the same skewers on the same cook's coals brings one back. If one has just your portion on your own
coals, your real grill starts out as that one lies.

**Being cut off.** Connect again, and type the `resume` line that you were given when the night
began. Your stall is held for 30 seconds, though the turn clock runs on. After that a house cook
minds it until you're back, but never rearranges a grill that you've begun to lay. A night with
nobody connected is paused, and waits ten minutes. If the night has ended, the same line gets you
its last sales, the takings and the winner, for ten minutes.

**Reading slowly.** Once you have a seat, and so long as you read at least 1,000 bytes a second,
nothing that others do gets you disconnected. While you're behind, you're spared news of who came,
went or is ready, and the others can't start nights in quick succession. When you've caught up,
you're told so and shown how things stand. A client that reads more slowly may be dropped.

## Hosting a server
`--listen HOST:PORT` is required. An option such as `--turn-time 90s` sets a turn's length, from a
second to a day. The program exits with 2 for a bad option, and with 1 for any other failure, such
as a port that's in use.

- Games are kept in memory, so they end when the server stops. Connections aren't encrypted.
- There are at most 10,000 markets. After that, a new one replaces a paused night of the network
  address that has the most, but never an address's only one. A paused night counts against the
  address of the last player to go, and players who share an address are counted together.
- The server keeps the results of up to 100,000 nights, and then forgets the oldest. That many take
  about 100 MB, and over two minutes to play at the server's top speed.
- Turns and holds end within a second of their time, up to a limit. The house needs about a
  millisecond to move for a night, and serves the addresses with the fewest overdue nights first. So
  once more than about 500 nights time out together, the second can't be kept for an address that
  has that many, or if they belong to that many addresses. Even then, a command that's over a second
  late comes after the house's move.
- An address's lines run one at a time, so a busy player slows the others who share it.

NOTES.md gives the smaller limits, such as how fast a connection may send lines.

## What's proved
`stet prove` shows that these hold for every input. They're about the server's decisions, and not
about reading lines or sending replies. Secrecy is proved for one move or `look` at a time, for a
connection that has one stall, and says nothing of how long a reply takes or of the limit on
`unready`. No proof covers a command that panics, which means that it fails a check at run time,
such as that of an index. Such a command changes nothing, and only its connection ends.

**The draft**
- In a division that's accepted, every skewer on the tray is in exactly one portion. The game never
  refuses the divider one that keeps the rules, whether it lists every portion or leaves the last
  as the rest.
- Cooks take turns to divide, and the divider picks last. On your turn you can have any free
  portion, and each portion goes to exactly one cook.

**Cooking and selling**
- Your grill has your own coals and just the skewers of the portion that you picked, however you
  move them. Until you're ready, you can put or flip any of them, and that one lies as you asked.
- No beat makes a side less cooked. A side is the total of the heats of its beats, and no beat is
  cooler than the coals.
- The crowd is served when the last cook is ready. It's offered each skewer on each grill once, as
  that cook's, with the sides that it has when the grill is cooked as it was last laid. The rows of
  a grill's forecast have those same sides.
- A customer buys only what she ordered, with both sides in her range. No skewer is sold twice, and
  nobody goes hungry while a skewer that suits her goes unsold.
- Your takings are exactly the prices that your customers paid, in a round and over the night.

**Your stall**
- Apart from practice and `unready`, the game takes a move only from a cook that it's waiting for.
  A refused move changes nothing. Until the crowd is served, no move changes another cook's grill,
  or sets or reopens it.
- Your move is made as you asked, and never for another player. Unless a turn has run out, the house
  plays only stalls that have no player and aren't being held for one.
- A put or a flip marks your grill as begun. For a grill with that mark, the house chooses no move
  but `ready`.
- `unready` is accepted just when you're ready, unless you've reopened your stall too often. It
  doesn't change your layout, that mark or the turn clock. The crowd then waits until you say
  `ready`, or the house or the clock says it for you.

**Drops and the clock**
- Being cut off during a night makes no move for you, and starts a hold of 30 seconds. The clock
  never ends that hold early, and moves for you only once your turn or your hold has run out.
- Your ticket, the code in your `resume` line, is 16 random bytes. Only the whole of a ticket
  resumes a stall, and the market refuses it only if it has been used too often.
- Given the paused nights and their addresses, the one that's chosen to close is never its address's
  only one. It's the longest deserted of the addresses that have the most, and there's a choice
  whenever an address has two.

**Practice**
- Until the last pick, the game lets any cook try one to six different skewers of the tray, or any
  portion, on any cook's coals. The grill has just those skewers and those coals. If it's still kept
  from an earlier try, it comes back as it lay. Nobody has more than 20.
- A try, or a put or a flip during the draft, changes nothing in the game but your own practice. It
  sends nobody else anything, and leaves the turn clock alone.
- If you have a practice grill with just your portion on your own coals, your real grill starts as
  that one lies. It starts out marked as begun only if that one was. Nobody starts out ready, and no
  practice grill outlasts the draft.
- A practice forecast's rows have the sides that its grill would come off with, and its total comes
  from offering the crowd just those skewers.

**Secrecy**
- Until the crowd is served, how a rival's grill is laid makes no difference to what `look` shows
  you, to the news of a move, to why your own move is refused, or to a house cook's moves.
- A rival's put or flip makes no news. An `unready`, yours or theirs, sends you nothing that depends
  on their grill.
- A rival's practice makes no difference to your own, to the round as `look` describes it, to the
  news of a move, to why a division or a pick is refused, or to how the house divides and picks.
  After the last pick, its only trace is in their own grill, which is secret as above.

## What's only tested
Everything else is only tested, by `stet test`. That includes the following.

**From the line to the reply**
- Your line is read, finds your market and reaches the game with the move, skewers and coals that
  you named. The server delivers the replies, sends nothing more and adds no time.
- The text matches the game. Random nights are followed through the text that players are sent, from
  the coals and the portion to the last forecast, the sales, the scoreboard and the winner.
- A connection has only one seat, and players who act at once are served one after another.

**Cooking and selling**
- The deal, its prices and the number of rounds are as the rules give them. Every order can be
  filled on some cook's coals, by a search of the layouts of 12,000 deals.
- A flare-up adds the heat that a plain model says, where it says.
- A put leaves the other skewers where the rules say, and a customer takes the right one of several
  that suit her.

**Your stall**
- A grill's mark lasts for the round. The house plays just what it chose, and its moves are allowed.
- The limits on `unready` and `resume` are as NOTES.md gives them. A rival's don't count against
  you, and one connection can't reach the limit on `unready`.

**Drops and the clock**
- A turn lasts as long as it should, a turn or a hold ends within a second of its time, and a late
  grill is cooked as it lies.
- Who moves when, however cooks come and go, is as a plain model says. So nothing else ends a hold
  early, and resuming a paused night renews it.
- No two tickets are the same. Only you are told yours, it gets your own stall, and it expires when
  it should.
- Everyone who didn't leave can get a night's result for ten minutes, however it ended.
- The paused nights are listed with the right addresses, and the chosen one is closed. So a stranger
  who never sat in your only paused night can't close it.

**Practice**
- Where a practice grill's skewers lie, and which 20 are kept, are as a plain model says. They
  outlast a drop, a pause and `leave`.
- A forecast's printed total is what you'd then take with no rivals.

**Secrecy**
- Nothing else that you're sent gives away a grill or a practice, while cooks also leave, are cut
  off, resume and run out of time. Two waterfronts that differ in one grill, or in one cook's
  practice, have to send everyone else the same text.

**Floods and limits**
- Others can't flood you off the server, however many connections they open, and you're spared just
  the news that's described above. The other limits hold too.

Five scripts test the built server over real sockets. `stet test --scripts` runs the first four, and
all but the first need Python 3.

| Script | What it checks |
|-|-|
| test/run.stet | It audits the sales of forty nights that are played at once. |
| test/fickle.py | Four rivals who repeat `ready` and `unready` don't get a cook dropped. |
| test/stranger.py | A stranger's 10,050 deserted nights close nobody else's. It needs the addresses 127.0.0.1 to 127.0.0.3. |
| test/busy.py | Turns and holds are on time beside a stranger's 9,000 nights. It needs 10,000 open files and 127.0.0.4. |
| slow/reader.py | Slow readers outlast nine minutes of floods. Run it by hand, as its first lines say. |
