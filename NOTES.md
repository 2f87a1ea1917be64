# Notes

## Open questions about the spec
- **Does "back in it" mean the machine, or the very slot?** We take it to mean the machine. If two of its own valves have changed places, neither is missing, and it can be lent.
- **May anything else in a lent machine change?** The spec only pins its original parts. Since the machine is away, we let no part enter it, leave it or move inside it.
- **May a machine be lent with a borrowed part in it?** We allow that, once all of its own are in it too. The borrowed part is then away until the machine returns.
- **What if a part has moved since a swap was proposed?** A move names a part and where it should go, and not where it comes from. Approval takes the part from wherever it is then.
- **May a curator approve their own proposal?** Yes, since a small museum may have only one.

## What must always hold
1. Every part is in exactly one place: on a shelf, or in one slot that it fits.
2. No slot holds two parts.
3. A swap happens completely or not at all, and at most once. It's judged by where the parts are when it's approved.
4. A machine only goes on loan with all of its original parts in it, and they stay there until it returns.
5. A machine is never on two loans at once.
6. Only a curator moves a part or lends a machine.
7. A part's original home is never forgotten or changed.
