# Notes

## Open questions about the spec
SPEC.md is a short brief, so the foods, the numbers and the protocol are ours. These readings of it could have gone another way:
- **Whose customers are they?** One crowd is shared by all the stalls, so cooks compete for each order.
- **May a portion be empty, or too big to grill?** Neither. It holds from one skewer to a full grill.
- **Are the ends of a customer's range within it?** Yes.

## Rules that must always hold
1. Every skewer on the tray goes into exactly one portion, and each portion goes to exactly one cook.
2. The divider always picks last.
3. Cooking never goes backward.
4. A customer accepts a skewer only when both sides are within the range that she asked for.
5. No skewer is sold twice, no customer pays twice, and my takings are just what my customers paid.
6. Nobody else can make my move or see how I've laid my grill.
7. A cook who stalls or disconnects can't hold up the night for the rest of us.
