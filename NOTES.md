# Notes

## Rules that must always hold
1. Every skewer on the tray goes into exactly one portion, and each portion goes to exactly one cook.
2. The divider always picks last.
3. Cooking never goes backward.
4. A customer accepts a skewer only when both sides are within the range that she asked for.
5. No skewer is sold twice, no customer pays twice, and my takings are just what my customers paid.
6. Nobody else can make my move. Until the crowd is served, nothing that anyone else is sent depends on how I've laid my grill or on my practice, even if they try my skewers on my coals.
7. Turns and holds in my night end within a second of their time, however a rival stalls, drops or resumes, and however many nights another address runs. README.md gives the limits of this under load.
8. If I have a seat and read at least 1,000 bytes a second, nothing that others do gets me disconnected, in any mix, on any number of connections and for any length of time. I always get my ticket, my replies and prompts, the sales and the result. So while I'm behind, another cook's `start` is refused within 30 seconds of the last night's start.
9. If I resume within 30 seconds of a drop, and my turn hasn't run out, nobody has moved for me.
10. The house never rearranges a grill that I've begun to lay.
11. If mine is the only paused night from my address, it waits its full ten minutes, whatever strangers do, unless one of them took a seat in my night and went last. It then counts against their address, and can be closed with their own.
12. Practice tells the truth. If I get those skewers on those coals and lay them that way, they come off with the sides that it showed, and with no rivals I'd take its total.
13. Practice never divides, picks or says ready for me, and changes no grill but mine.
14. `unready` moves no skewer, and reopens no grill but mine. Once it's accepted, the crowd isn't served until my stall is ready again or the turn ends.
15. A brief drop never keeps me from learning how my night ended.
16. Every customer can be pleased by someone: her order, taken alone, can be filled by some portion of the tray on some cook's coals.

## Other rules
These are the ones that neither SPEC.md nor README.md gives. The `rules` page in src/help.stet explains the game itself, and the table in src/food.stet has the menu.

### Seats
- Commands and names ignore case. A name is up to 16 ASCII letters and digits, and a cook's is unique within a market.
- Seats are in the order of joining, and the first seat divides first. Nobody joins during a night. After one, the players who are connected stay seated for another.

### A round
- Two cooks play four rounds, three play six, four play four and five play five. Cooks with equal takings share the win.
- A tray has three skewers for each cook and two more, always with some seafood, meat and bread. Every grill has coals of 1, 1, 2, 2, 3 and 3, shuffled each round. Everyone sees all the coals.
- The crowd has three customers for each cook, and is new each round. All the stalls share it, so cooks compete for each order. A customer's range includes its ends.
- Customers who pay more stand nearer the front. One pays her food's price, or her kind's lowest price if any of that kind will do. A range of three pays 1,000 more than a range of five.
- About one order in seven needs a flare-up. It's dealt only if a single fatty skewer can give that flare-up.
- A portion holds one to six skewers. The divider is given the last portion without being asked.
- A share that wasn't practiced starts out on the first spots. It can't be taken off the grill.
- Every forecast ends with what the grill would take if the crowd were served from it alone, and names the buyers front to back.
- An `unready` that's accepted gets you your prompt again. Away from the grills, it's refused as `ready` would be.
- A tie between skewers goes by the takings from before the round.
- Once the crowd is served, everyone sees both sides of every skewer. A cook's leftovers are listed in the order of their spots, which can give the layout away.

### Practice
- Tried skewers start on the first spots, in the order given or the portion's, and turn after beat 4. `look` and `resume` show the grill that you tried last.
- Skewers in any order bring back the same practice grill, but two cooks' coals count as different even if they're raked alike.
- Practice grills are listed with the latest tried first, and a 21st replaces the one that you last tried longest ago. Your real grill starts from one whoever made your pick.
- A `try` with several faults is refused for the first of these: the draft is over, its form, no night, its skewers (in the order that `divide` checks them) or its portion, and its cook. So even a mistyped `try` at the grills is told that the draft is over, and anywhere else it's told how to type it.

### Drops and the house
- The others are told when you're cut off, and again when the house takes your stall. Each drop has 30 seconds of its own. If the turn runs out first, you're late like any other cook.
- The house plays a stall without waiting, and takes yours at once after `leave` or `quit`. The stall can still win.
- A put or a flip that's accepted begins your layout even if it changes nothing, but choosing the order of a `try` doesn't. The house may lay a grill that you haven't begun, but only once in a round.
- A ticket gets a stall back until its cook leaves or the night ends, and unseats any connection that has it. A wrong ticket ends the connection.
- Resuming a paused night starts the turn clock afresh, and gives 30 seconds to each cook who is still cut off, even one whose stall the house was minding. Whoever resumed is told of each.
- A ticket that was good at its night's end gets "That night is over." and the result as often as it's shown, even by someone who has a seat. That seats and unseats nobody, and makes no news. A result takes no room from any market, and a paused night that closes has none.

### Limits
- A line of over 256 bytes ends the connection. So does falling 64 KB behind, taking none of what's waiting to be sent for seven minutes, pausing for three minutes partway through a line, or being quiet for 15 minutes without a stall.
- After a burst of 50 lines, a connection is slowed to 10 a second. An address's lines run in the order that they were read.
- A market takes a burst of 50 joins, and then 10 a second. A stall takes a burst of 30 resumes, and then one a second. Any more are refused, and told to try again.
- So is an `unready` once a stall has been reopened 40 times at once and then five times a second, which is too often for one connection to reach.
- A cook is behind while over 8 KB waits in her outbox, or once over 1 KB has gone unacknowledged for half a second. She still gets any news that her own command makes. On catching up she's shown the cooks, who is cut off or played by the house, and who is awaited.
- Of the overdue nights whose addresses have equally few, the clock takes the one that has waited longest. A night that's shared goes by the least busy address of its connected players.
- Of the paused nights of all the addresses that are tied for most, a new market replaces the one deserted longest. If no address has more than one, the new market is refused.
- A player who leaves can be the last to go, as can one who is cut off. Each IPv6 address counts by itself, so a client with 10,000 of them can't close your night, but can keep new markets from opening.
