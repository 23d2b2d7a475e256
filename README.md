# Night Market Grills

A drafting game for two to five cooks on the Zanzibar waterfront, served over TCP. One cook splits
the tray and picks last. Everyone then lays their share over uneven coals, where dripping fat heats
the spots beside it, and the crowd buys whatever is cooked as they asked. The highest takings win.

## Playing
Build it with `stet build`, start it, and connect with any line-by-line client:

    tmp/main --listen 127.0.0.1:9000
    nc 127.0.0.1 9000

Friends type `join` with the same market's name, and then one of them types `start`. To play alone
against two house cooks:

    join pier ann
    start 3
    divide 1 4 7 10 / 2 5 8 11

`rules` explains the game, and `help` lists the commands. A line that begins with `>` asks for your
move, and one with `!` says why a command was refused. As you `put` and `flip` your skewers, you see
how each would come out. Here the mishkaki's fat brings the prawns up to the 9-11 that Asha wants:

    a1 ^   [1 prawns     ]  a2 ^^^ [2 mishkaki** ]  a3 ^^  [3 naan       ]
    b1 ^   [             ]  b2 ^^  [             ]  b3 ^^^ [             ]

    skewer        spot  heat by beat       sides  would please
    1 prawns      a1    1 1 3 3 3 | 3 3 3  11/9   Asha
    2 mishkaki**  a2    3 3 3 3 | 3 3 3 3  12/12  nobody (try 7-9)
    3 naan        a3    2 2 4 4 | 4 4 4 4  12/16  nobody (no orders)

A turn lasts three minutes, or from a second to a day with an option such as `--turn-time 90s`.
Games are kept in memory, so they end when the server stops. Connections aren't encrypted.

## What's proved
- In a division that's accepted, every skewer on the tray is in exactly one portion. One that lists
  all the portions and keeps the rules is never refused.
- The divider picks last. No cook picks twice, and no portion is picked twice.
- The game takes a move only from a cook that it's waiting for. Until the crowd is served, no move
  changes another cook's grill.
- Moving a skewer never loses, copies or changes one.
- No beat makes a side less cooked. The side that's down gains at least the heat of its coals, and
  the other stays as it is.
- A customer buys only what she ordered, with both sides in her range. No skewer is sold twice, and
  nobody goes hungry while a skewer that suits her goes unsold.
- A cook's takings for a round are exactly the prices paid by the customers who bought from them.

## What's only tested
- That the portion you pick is what reaches your grill and then the crowd, that the rounds add up to
  your total, and that the text you're sent matches all this. test/run.stet audits the sales of
  forty nights at once from that text alone.
- How much heat a flare-up adds and where, which is compared with a plain model.
- Which of several suitable skewers a customer prefers, and that cooks take turns to divide.
- That a connection plays only its own seat and sees only its own grill, even when players act at
  once. Also tickets, the turn clock, the limits, the deal and the house cook.

Indexes and the like are checked at run time. If one fails, that command changes nothing and only
its connection ends.
