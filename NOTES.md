# Notes

## Open questions about the spec
None.

## What must always hold
1. Every part is in exactly one place: on a shelf, or in one slot that it fits. No slot holds two parts.
2. A slot is the home of at most one part, and that part fits it.
3. A swap happens completely or not at all, and at most once. It's judged by where the parts are when it's approved, and it's marked approved exactly when its moves are made.
4. A lent machine has all of its originals in it, and is on only one loan. Until it returns, no part enters it, leaves it or moves inside it, and it neither gains an original nor loses one, even if a correction and a loan are sent at the same moment.
5. A part's home changes only by a curator's correction, which is recorded with the change. So every home that a part has had can still be read.
6. A recall's plan never takes another machine's original out of that machine, and never moves a part into, out of or within a lent one. If nothing changes between the plan, the filing and the approval, a recall that was filed is approved, and does exactly what the plan showed.
7. At the moment that a recall is approved, its machine has all of its originals in it, and each part that the recall sends there is one of them. That holds whatever has been moved, registered or corrected since it was filed, even at the same moment.
8. A part's history has each move that was made exactly once, and no others. It has no gaps: each entry starts where the one before it ended, and the last ends where the part is now.
9. No swap, loan or correction is ever deleted or rewritten. A swap is closed once, with the moves that were proposed. Only filing a recall makes one, and it stays that machine's recall. A loan ends once, and names whoever ended it, unless it ended before that was recorded.
10. An id always names the same account, machine, slot, part, swap, loan or correction.
11. Only a curator moves a part or lends a machine, and only the admin adds an account, or gets or revokes a token.
12. Only curators can look up other people, or learn who has borrowed a machine, what someone else has proposed, or what a correction says.
13. A token is shown once, and isn't stored. Once it has been revoked or replaced, no request is carried out with it, even one that was already being sent. Only one that's already at work in the database may finish.

Restoring a backup is outside these rules, as README.md warns.

## Other rules
### Machines and parts
- Types and names go by their exact spelling, including case and spaces. Machines' names are unique, and so are the names of one machine's slots. Parts' and people's needn't be.
- A part may be registered away from its home. A registration is refused for the first of these: a bad body, its home's `unknown_slot`, `wrong_type`, `on_loan` and `home_taken`, and then whatever would stop a move to its place.
- Apart from a part's home, machines, slots and parts can't be edited or deleted. A lost or destroyed part can be moved to a shelf with a label such as "lost". If it's an original, it's missing until a curator makes it a spare.
- Text that holds a NUL, even in a query, gets a 400 that names the field, just where text that's too long would.

### Swaps
- A proposal reserves nothing. It's refused only if it could never be approved, so it may name a taken slot or a lent machine. If its approval is refused, it stays proposed, and may be approved later.
- Approval takes each part from wherever it is then, even a machine that it has since been put in. A move to where the part already is does nothing, and is allowed even in a lent machine.
- Proposals have no quota, and a curator may approve their own.
- Swaps are numbered in order, so a volunteer can tell how many others have proposed.

### Loans
- An original is "back in" its machine if it's in any of that machine's slots. Only registered parts count, so a machine with empty slots, or with no registered originals, can be lent.
- A machine may be lent with a borrowed part in it. Until it returns, that part's own machine can't be made whole or lent.
- A slot can be added to a lent machine, and stays empty until the machine returns.

### Corrections
- A correction gives one part another home, or none, wherever the part sits, even if it's missing or in a lent machine. From then on everything goes by the new home, and the old one is free. To exchange two parts' homes, first make one of them a spare, which its machine doesn't miss in the meantime.
- A correction is refused for the first of these: a bad body, an unknown part, `unknown_slot` or `wrong_type`, `same_home`, `on_loan` if either home is in a lent machine, and `home_taken`.

### Recalls
- A plan is these moves, and no others:
  1. Each missing original goes to its home slot. One that's in a lent machine is blocked: it stays there, and displaces nothing.
  2. If another of the machine's originals is displaced, it goes to its own home, and so on.
  3. Each other displaced part goes to its own home, if that's empty or the plan vacates it.
  4. The rest, in order of id, each take the fitting slot with the lowest id that the plan vacates in another machine and hasn't refilled, or else go to the named shelf.
- At approval, `home_changed` only asks whether each part that's sent to the machine is still one of its originals. So it applies even if the part is in that very slot already, and doesn't apply to a home that was corrected to another slot of the same machine. Nor does it stop an old recall from taking a displaced part out of the home that it has since gone back to, or been given. That machine's missing list then shows the part.

### Accounts
- A swap, a loan or a correction names people by their account's id.
- An account has one token at a time, which doesn't expire, and its role never changes. Revoking a token leaves the account's proposals open, and the list of accounts doesn't say whose is revoked.

### Upgrades
- Moves from before histories were kept have no recorded order. They go by `closed_at` and then by swap, unless that would leave a gap. Then they're put in an order that leaves none, working back from where the part is and trying the latest move first. If an older build goes on serving, its approvals are listed too.
- A repeat gets the first reply just as it was sent. So for a day after an upgrade, one that an older build first answered shows its loan with no `returned_by`.
