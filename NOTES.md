# Notes

## Open questions about the spec
- **May `start` be refused for the sake of a cook who is behind?** Yes, though the ticket gives no such limit. With turns of a second or two, the text that she always has to get comes faster than 1,000 bytes a second, so rivals who kept starting nights could break rule 8. So while another cook is behind, a night can't begin within 30 seconds of when the last one began. No turn clock runs then, so we take rule 7 to allow that wait.

## Rules that must always hold
1. Every skewer on the tray goes into exactly one portion, and each portion goes to exactly one cook.
2. The divider always picks last.
3. Cooking never goes backward.
4. A customer accepts a skewer only when both sides are within the range that she asked for.
5. No skewer is sold twice, no customer pays twice, and my takings are just what my customers paid.
6. Nobody else can make my move or see how I've laid my grill before the crowd is served.
7. However a rival stalls, drops or resumes, I'm never held up for more than a second past the turn clock.
8. If I have a seat and read at least 1,000 bytes a second, nothing that others do gets me disconnected, in any mix, on any number of connections and for any length of time. I always get my ticket, my replies and prompts, the sales and the result. If I read more slowly, I may be dropped.
9. If I resume within 30 seconds of a drop, and my turn hasn't run out, nobody has moved for me.
10. The house never rearranges a grill that I've begun to lay.
11. If mine is the only paused night from my address, it waits its full ten minutes, whatever strangers do.
12. Practice tells the truth. If I get those skewers on those coals and lay them that way, they come off with the sides that it showed, and with no rivals I'd take its total.
13. Until the crowd is served, nothing that anyone else is sent depends on my practice, even if they try my skewers on my coals.
14. Practice never divides, picks or says ready for me, and changes no grill but mine.
15. `unready` moves no skewer, and reopens no grill but mine.
16. If my `unready` is accepted, the crowd isn't served until my stall is ready again or the turn ends.
17. A brief drop never keeps me from learning how my night ended.
18. Every customer can be pleased by someone: her order, taken alone, can be filled by some portion of the tray on some cook's coals.
19. However many nights another address runs, my turns and holds end within a second of their time. README.md gives the limits of this.

## Other rules
SPEC.md is a short brief, so the foods, the numbers and the protocol are ours. The `rules` page in src/help.stet gives the game itself, and the table in src/food.stet has the menu.
- Seats are in the order of joining, and the first seat divides first. Any seated player may start. Nobody joins during a night.
- Two cooks play four rounds, three play six, four play four and five play five. Cooks with equal takings share the win.
- A tray has three skewers for each cook and two more, always with some seafood, meat and bread. The crowd has three customers for each cook, and is new each round.
- One crowd is shared by all the stalls, so cooks compete for each order. A customer's range includes its ends.
- About one order in seven needs a flare-up. It's dealt only if a single fatty skewer can give that flare-up.
- A portion holds one to six skewers.
- A tie between skewers goes by the takings from before the round.
- Customers who pay more stand nearer the front. One pays her food's price, or her kind's lowest price if any of that kind will do. A range of three pays 1,000 more than a range of five.
- Every grill has coals of 1, 1, 2, 2, 3 and 3, shuffled each round. Everyone sees all the coals.
- The divider is given the last portion without being asked. A share can't be taken off the grill.
- Until the crowd is served, `unready` reopens your grill as it lies, whether you or the house said ready. Everyone is told, you're prompted again, and the turn clock runs on. The last cook's `ready` serves the crowd at once.
- At the grills, `unready` is refused if you aren't ready. At any other time it's refused as `ready` would be.
- Until a round's last pick, any cook may `try` one to six of the tray's skewers, or any portion, on any cook's coals. They start on the first spots, in the order given or the portion's, and turn after beat 4. Practice makes no news, the turn clock runs on, and the house divides and picks without looking at it.
- Until then, `put` and `flip` work on the practice grill that you tried last, and `look` and `resume` show it.
- Trying the same skewers, in any order, on the same cook's coals brings that grill back as you last laid it. Two cooks' coals count as different even if they're raked alike.
- You keep 20 practice grills, and a new one then replaces the one that you last tried longest ago. `try` alone lists them, the latest tried first. They outlast a drop, a pause and `leave`, and are forgotten when the draft ends.
- A `try` with several faults is refused for the first of these: the draft is over, its form, no night, its skewers (in the order that `divide` checks them) or its portion, and its cook. So even a mistyped `try` at the grills is told that the draft is over, and anywhere else it's told how to type it.
- Your real grill starts as your practice grill lies, flips included, if you have one on your own coals with exactly your portion's skewers, whoever made your pick. Otherwise your share starts out on the first spots.
- Every forecast ends with what the grill would take if the crowd were served from it alone, and names the buyers front to back.
- A grill is secret only until the crowd is served. Everyone then sees both sides of every skewer, and a cook's leftovers are listed in the order of their spots, which can give the layout away.
- A turn may run up to a second over. A line that comes any later, after a turn or a hold, finds that the house has moved. When time runs out, the house divides or picks for you, and your grill is cooked as it lies.
- If you're cut off during a night, the others are told, and your stall is held for 30 seconds from each drop. The turn clock runs on, and if it runs out first you're late like any other cook.
- Within a second of the 30 passing, the others are told, and the house plays your stall without waiting until you resume. After `leave` or `quit` it does so at once. The stall can still win.
- Once you've had a put or a flip accepted on your grill, or on the practice grill that it started as, even one that changes nothing, the house cooks it as it lies. It may lay one that you haven't touched, but only once in a round.
- Choosing the order of a `try` doesn't count as beginning to lay: the real grill starts in that order, but the house may rearrange it. Nor do `ready` and `unready` change whether you've begun.
- A ticket gets a stall back until its cook leaves or the night ends, and unseats any connection that has it. A wrong ticket ends the connection.
- For ten minutes after a night ends, a ticket that was good at its end gets "That night is over." and the night's last news, as often as it's shown, even by someone who has a seat. That seats and unseats nobody, and makes no news. A result takes no room from any market. A paused night that closes has none.
- A night with no players connected is paused, and waits ten minutes for a ticket. Resuming it starts the turn clock afresh, and gives 30 seconds to each cook who is still cut off, even one whose stall the house was minding. Whoever resumed is told of each.
- After a night, the players who are connected stay seated for another.
- Commands and names ignore case. A name is up to 16 ASCII letters and digits, and a cook's is unique within a market.
- Markets aren't private. Anyone who knows a market's name may join it, and then start its night.
- A mistyped command is refused, but a line of over 256 bytes ends the connection. So does falling 64 KB behind, taking none of what's waiting to be sent for seven minutes, pausing for three minutes partway through a line, or being quiet for 15 minutes without a stall.
- A cook is behind while over 8 KB waits in her outbox, or once over 1 KB has gone unacknowledged for half a second. She's then spared news of who came, went or is ready, unless her own command made it. When she has caught up she's told so, and shown the cooks, who is cut off or played by the house, and who is awaited.
- After a burst of 50 lines, a connection is slowed to 10 a second. An address's lines run one at a time, in the order that they were read.
- When several nights are overdue, the clock first takes those whose address has the fewest overdue, and among those the one that has waited longest. A night that's shared goes by the least busy address of its connected players.
- A market takes a burst of 50 joins, and then 10 a second. A stall takes a burst of 30 resumes, and then one a second, and a burst of 40 `unready`s that reopen it, and then five a second. Any more are refused, and told to try again.
- So `unready` may be refused for coming too often, though the limit is too high for one connection to reach.
- A paused night counts against the network address of the last player to go from it, whether they left or were cut off. That holds for a night that was shared, so someone who took a seat in yours, and goes after you, can have it closed with their own.
- Each IPv6 address counts by itself. A client with 10,000 addresses can't close your night, but can keep new markets from opening.
- There are at most 10,000 markets. A new one then replaces a paused night of the address that has the most: the one deserted longest, among all the addresses that are tied for most. If no address has more than one, the new market is refused. Below 10,000, addresses make no difference to that.
