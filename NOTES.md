# Notes

## Open questions about the spec
None.

## What must always hold
1. Every part is in exactly one place: on a shelf, or in one slot that it fits.
2. No slot holds two parts.
3. A swap happens completely or not at all, and at most once. It's judged by where the parts are when it's approved, and it's marked approved exactly when its moves are made.
4. A lent machine has all of its originals in it, and which parts those are doesn't change until it returns, even if a correction and a loan are sent at the same moment. Until then no part enters it, leaves it or moves inside it.
5. A machine is never on two loans at once.
6. Only a curator moves a part or lends a machine.
7. A part's home changes only by a curator's correction, which is recorded with the change and is never edited or deleted. So every home that a part has had can still be read.
8. No swap or loan is ever deleted or rewritten. A swap is closed once, with the moves that were proposed, and a loan ends once.
9. Only curators learn who has borrowed a machine, what someone else has proposed, or what a correction says. A token is shown once, and isn't stored.
10. Once a token has been revoked or replaced, no request is carried out with it, even one that was already being sent. Only one that's already at work in the database may finish.
11. An id always names the same account, machine, slot, part, swap, loan or correction.
12. A slot is the home of at most one part, and that part fits it.
13. At the moment that a recall is approved, its machine has all of its originals in it, whatever has been moved, registered or corrected since it was filed.
14. If nothing changes between the plan, the filing and the approval, then a recall that was filed is approved, and does exactly what the plan showed.
15. A plan never takes another machine's original out of that machine, and never moves a part into, out of or within a lent one.
16. Whether a swap is a recall, and of which machine, never changes. Only filing a recall makes one.
17. A part's history has each move that was made exactly once, and no others.
18. A history has no gaps: each entry starts where the one before it ended, and the last ends where the part is now.
19. A recall never brings a part into its machine unless it's that machine's original at the moment of approval, even if a correction is sent at the same moment.
20. A volunteer can't look up other people, and a curator can't add an account, or get or revoke anyone's token.
21. Whoever ends a loan is named on it, for good. Only a loan that ended before this was recorded names nobody.

## Other rules
- An original is "back in" its machine if it's in any of that machine's slots. If two of its own valves have changed places, neither is missing.
- A machine may be lent with a borrowed part in it. That part is away until the machine returns, and until then its own machine can't be made whole or lent.
- A destroyed original isn't written off. It's missing, and its machine isn't cleared.
- A curator may make a missing original a spare, on the record. Its machine then no longer misses it.
- A move doesn't say where its part comes from. Approval takes the part from wherever it is then, even a machine that it has since been put in.
- A curator may approve their own proposal.
- Proposals have no quota.
- Swaps are numbered in order, so a volunteer can tell how many others have proposed.
- No other program writes to the database.
- A proposal reserves nothing. It's refused only if it could never be approved, so it may name a taken slot or a lent machine.
- A swap whose approval is refused stays proposed, and may be approved later.
- A move to where the part already is does nothing, and is allowed even in a lent machine.
- A part fits a slot if their types are spelled exactly alike, including case and spaces.
- A part may be registered away from its home.
- A correction gives a part another home, or none, and a spare may be given one. Slots, missing lists and clearance for loan then go by the new home, and the old one is free for another original.
- A correction moves no part, and changes no swap or loan. Where the part sits doesn't matter, even if that's in a lent machine.
- A correction is refused for the first of these: a bad body, an unknown part, `unknown_slot` or `wrong_type`, `same_home`, `on_loan` if either home is in a lent machine, and `home_taken`.
- A correction is of one part. To exchange two parts' homes, first make one of them a spare. Its machine doesn't miss it in the meantime.
- A correction's reason has up to 2,000 characters, and can't be blank.
- A recall's plan is these moves, and no others:
  1. Each missing original goes to its home slot. One that's in a lent machine is blocked: it stays there, and displaces nothing.
  2. If another of the machine's originals is displaced, it goes to its own home, and so on.
  3. Each other displaced part goes to its own home, if that's empty or the plan vacates it.
  4. The rest, in order of id, each take the fitting slot with the lowest id that the plan vacates in another machine and hasn't refilled, or else go to the named shelf.
- A plan is shown whole, even if it has too many moves to be filed.
- Filing a recall works its plan out afresh, and is refused for the first of these: bad input, an unknown machine, `nothing_missing`, `on_loan` if an original is blocked, and `too_many_moves`.
- A recall is a swap, and its moves are never worked out again. Its approval is refused as any swap's is, then with `parts_missing` if its machine would still miss an original, and last with `home_changed` if it sends a part to a slot of its machine and that part isn't one of the machine's originals.
- `home_changed` applies even if the part is in the machine already, or in that very slot. A home that was corrected to another slot of the same machine is no obstacle, and the part goes to the slot that the recall names.
- An old recall may take a displaced part out of the home that it has since gone back to, or been given. That machine's missing list shows it.
- A history lists the moves of approved swaps, including recalls. A move to where the part already was isn't listed, and nor is a registration or a correction.
- A volunteer sees every move in a history, with its places and time, but gets null for `swap_id`, `note` and `proposed_by` unless the swap is their own.
- A history is in the order in which the moves were made. Its `moved_at` is the swap's `closed_at`, which can tie or run backward if approvals overlap or the clock is set back.
- Moves from before histories were kept have no recorded order. They go by `closed_at` and then by swap, unless that would leave a gap. Then they're put in an order that leaves none, working back from where the part is and trying the latest move first.
- Only registered parts count. A machine with empty slots, or with no registered originals, can be lent.
- No original can be registered for a machine while it's on loan. A slot can be, and stays empty until the machine returns.
- Machines' names are unique, and so are the names of one machine's slots, going by their exact spelling. Parts' and people's needn't be.
- Apart from a part's home, machines, slots and parts can't be edited or deleted. A lost part can be moved to a shelf with a label such as "lost".
- A swap has 1 to 500 moves, and a note of up to 2,000 characters. A name or a label has up to 200, and can't be blank.
- No name, type, label, note or reason can hold a NUL, even in a query. It gets a 400 that names the field, just where text that's too long would.
- An account has one token at a time, which doesn't expire, and its role never changes. Revoking a token leaves the account's proposals open.
- A swap, a loan or a correction names people by their account's id, and curators can look up who that is. The list doesn't say whose token is revoked.
- A repeat gets the first reply just as it was sent. So for a day after an upgrade, one that an older build first answered shows its loan with no `returned_by`.
- `GET /healthz` says that the server is up, even if the database is down.
