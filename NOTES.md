# Notes

## Open questions about the spec
- **Does "back in it" mean the machine, or the very slot?** We take it to mean the machine. If two of its own valves have changed places, neither is missing, and it can be lent.
- **May anything else in a lent machine change?** The spec only pins its original parts. Since the machine is away, we let no part enter it, leave it or move inside it.
- **May a machine be lent with a borrowed part in it?** We allow that, once all of its own are in it too. The borrowed part is then away until the machine returns, and until then its own machine can't be made whole or lent. The alternative is to refuse such a loan.
- **What if a part has moved since a swap was proposed?** A move names a part and where it should go, and not where it comes from. Approval takes the part from wherever it is then, so an old proposal can take it out of a machine that it has since been put in. The alternative is to refuse that approval.
- **May a curator approve their own proposal?** Yes, since a small museum may have only one.
- **What if an original is destroyed, or was registered with the wrong home?** A home is final, so that machine can't be lent until the part is recorded as being in it. The alternative is to let a curator write a part off, on the record.
- **How much may one volunteer propose?** We trust them, and set no limit. The largest proposal stores about 1 MB, half of it for good, so a stolen token could fill the disk until it's revoked. The alternative is a daily quota.
- **May a volunteer know how many swaps others have proposed?** They can tell, since swaps are numbered in order, though not what's in them. The alternative is random ids.
- **Will other programs write to the database?** We assume not, and README.md lists what they could still get wrong. The alternative is to record every move in the database itself, and have it check labels too.

## What must always hold
1. Every part is in exactly one place: on a shelf, or in one slot that it fits.
2. No slot holds two parts.
3. A swap happens completely or not at all, and at most once. It's judged by where the parts are when it's approved, and it's marked approved exactly when its moves are made.
4. A machine only goes on loan with all of its original parts in it, and no part enters it, leaves it or moves inside it until it returns.
5. A machine is never on two loans at once.
6. Only a curator moves a part or lends a machine.
7. A part's original home is never forgotten or changed.
8. No swap or loan is ever deleted or rewritten. A swap is closed once, with the moves that were proposed, and a loan ends once.
9. Only curators learn who has borrowed a machine, or what someone else has proposed. A token is shown once, and isn't stored.
10. Once a token has been revoked or replaced, no request is carried out with it, even one that was already being sent. Only one that's already at work in the database may finish.
11. An id always names the same account, machine, slot, part, swap or loan.

## Other rules
- A proposal reserves nothing. It's refused only if it could never be approved, so it may name a taken slot or a lent machine.
- A swap whose approval is refused stays proposed, and may be approved later.
- A move to where the part already is does nothing, and is allowed even in a lent machine.
- A part fits a slot if their types are spelled exactly alike, including case and spaces.
- A slot is the home of at most one part. A part may be registered away from its home.
- Only registered parts count. A machine with empty slots, or with no registered originals, can be lent.
- No original can be registered for a machine while it's on loan. A slot can be, and stays empty until the machine returns.
- Machines' names are unique, and so are the names of one machine's slots, going by their exact spelling. Parts' and people's needn't be.
- Machines, slots and parts can't be edited or deleted. A lost part can be moved to a shelf with a label such as "lost".
- A swap has 1 to 500 moves, and a note of up to 2,000 characters. A name or a label has up to 200, and can't be blank.
- An account has one token at a time, which doesn't expire, and its role never changes. Revoking a token leaves the account's proposals open.
- A swap or a loan names people by their account's id, and only the admin can look up who that is.
- `GET /healthz` says that the server is up, even if the database is down.
