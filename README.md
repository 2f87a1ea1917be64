# Museum donor parts register

Volunteers at a machinery museum keep old machines running by borrowing parts from others. This HTTP service keeps the record in Postgres, so that the museum knows where each part is, and never lends out a machine without its original parts.

A *machine* has *slots*, and each slot takes one part of a certain type. A part is in a slot or on a shelf. An *original* has one slot as its *home*, and a *spare* has no home. Volunteers propose *swaps*, which are lists of moves, and nothing moves until a curator approves. A *recall* is a swap that the register works out to bring a machine's originals back. Curators also lend machines, and the admin hands out the tokens that people sign in with.

## Trying it
You need Stet, Postgres 14 or later, bash, openssl and curl 7.82 or later. Run these commands in this folder, in one shell. The ids in them assume an empty database.

First build the server and start it. `with-database` runs a development database for as long as the server runs, and keeps its data for the next time. If the server doesn't start, server.log says why.

    stet build
    export ADMIN_TOKEN=$(openssl rand -hex 16)
    kit/bin/with-database tmp/main > server.log 2>&1 &
    until curl -so /dev/null 127.0.0.1:8080/healthz; do sleep 1; done
    api() { curl -s "127.0.0.1:8080$3" -X "$2" -H "Authorization: Bearer $1" ${4:+--json "$4"}; echo; }

The admin adds Cora, who is a curator, and Vic, who is a volunteer, and gives each a token.

    api $ADMIN_TOKEN POST /accounts '{"name": "Cora", "role": "curator"}'
    api $ADMIN_TOKEN POST /accounts '{"name": "Vic", "role": "volunteer"}'
    CORA=$(api $ADMIN_TOKEN POST /accounts/2/token | cut -d'"' -f4)
    VIC=$(api $ADMIN_TOKEN POST /accounts/3/token | cut -d'"' -f4)

Cora registers a loom with its original valve in it, and a press that has no valve.

    api $CORA POST /machines '{"name": "Loom"}'
    api $CORA POST /machines/1/slots '{"name": "inlet", "part_type": "valve"}'
    api $CORA POST /parts '{"name": "V-17", "part_type": "valve", "home_slot_id": 1, "place": {"slot": 1}}'
    api $CORA POST /machines '{"name": "Press"}'
    api $CORA POST /machines/2/slots '{"name": "outlet", "part_type": "valve"}'

Vic proposes to borrow the loom's valve for the press, and Cora approves.

    api $VIC POST /swaps '{"note": "To run the press.", "moves": [{"part_id": 1, "to": {"slot": 2}}]}'
    api $CORA POST /swaps/1/approve

Now the Old Mill asks for the loom. The loan is refused with `parts_missing`, and the loom's missing list shows that its valve is in the press.

    api $CORA POST /loans '{"machine_id": 1, "borrower": "The Old Mill"}'
    api $CORA GET /machines/1/missing

Cora looks at the plan for a recall, files it and approves it, which brings the valve home. A part that was in its way, and had nowhere better to go, would be sent to the shelf that she names.

    api $CORA GET '/machines/1/recall?shelf=Store'
    api $CORA POST /machines/1/recall '{"shelf": "Store", "note": "For the Mill"}'
    api $CORA POST /swaps/2/approve

This time the loan is made, and nothing can move into or out of the loom until Cora records its return. The valve's history shows both of its moves.

    api $CORA POST /loans '{"machine_id": 1, "borrower": "The Old Mill"}'
    api $CORA POST /loans/1/return
    api $VIC GET /parts/1/history

Stop the server with `kill $!`.

## Running it at the museum
Set `DATABASE_URL` to a Postgres database of its own, such as `postgres://museum@localhost/museum`, and `ADMIN_TOKEN` to a secret of at least 16 bytes. Then build it with `stet release`, and run out/main. It creates and upgrades its own tables, and listens on 127.0.0.1:8080 unless `HOST` or `PORT` is set. Any number of copies can share the database, but no other program should write to it.

- **An `ADMIN_TOKEN` that ends in a newline locks the admin out.** The server starts, but the admin gets 401.
- **Restoring a backup brings back tokens that were revoked since,** so revoke those again. It also gives later ids out again, so an id that you noted after the backup may come to name something else.
- **When you upgrade, stop any build from before loans had `returned_by`.** It can't name who ends a loan, so its returns get a 500, and change nothing.

## Routes
A curator may do all that a volunteer may, and the admin all that a curator may. Every route but `/healthz` needs the header `Authorization: Bearer TOKEN`. A *place* is `{"slot": ID}` or `{"shelf": "LABEL"}`.

| Route | Who | What it takes or gives |
|-|-|-|
| `GET /me` | volunteer | The caller's account |
| `GET /accounts` | curator | Each person's `id`, `name` and `role`, even if their token is revoked. The admin isn't listed, and **has the id 1** |
| `POST /accounts` | admin | `name`, and a `role` of `volunteer` or `curator` |
| `POST /accounts/:id/token`, `DELETE /accounts/:id/token` | admin | Replaces or revokes the account's token. A token is shown once |
| `GET /machines`, `GET /machines/:id` | volunteer | Each says whether it `is_on_loan` |
| `POST /machines` | curator | `name` |
| `GET /machines/:id/slots` | volunteer | Each has its `part_id` and its `original_part_id` |
| `POST /machines/:id/slots` | curator | `name`, `part_type` |
| `GET /machines/:id/missing` | curator | Its originals that aren't in it. Each has its `place`, and `found_in` names the machine and slot that have it |
| `GET /machines/:id/recall?shelf=LABEL` | curator | The plan for bringing its missing originals back (see Recalls). It changes nothing |
| `POST /machines/:id/recall` | curator | `shelf`, and an optional `note`. Files a fresh plan's moves as the caller's proposal, if there are at most 500 |
| `GET /parts`, `GET /parts/:id` | volunteer | Filter by `part_type`, `shelf`, or the `machine_id` that they're in |
| `GET /parts/:id/history` | volunteer | The moves that it has made, oldest first (see Histories) |
| `POST /parts` | curator | `name`, `part_type`, `place`, and `home_slot_id`, which is null for a spare |
| `POST /parts/:id/corrections` | curator | `home_slot_id`, which is its true home or null for a spare, and a `reason`. It moves no part |
| `GET /parts/:id/corrections` | curator | Oldest first. Each has its `id`, `part_id`, `old_home_slot_id`, `new_home_slot_id`, `reason`, `corrected_by` and `corrected_at` |
| `POST /swaps` | volunteer | `moves`, each a `part_id` and the place that it goes `to`, and an optional `note` |
| `GET /swaps`, `GET /swaps/:id` | volunteer | Their own swaps, or all of them for a curator. Filter by `status`: `proposed`, `approved`, `rejected` or `withdrawn`. Each has a `recall_of`, which is a recall's machine, and otherwise null |
| `POST /swaps/:id/approve` | curator | Makes all of the moves at once, and records where each part came `from` |
| `POST /swaps/:id/reject` | curator | |
| `POST /swaps/:id/withdraw` | its proposer | |
| `POST /loans` | curator | `machine_id`, `borrower` |
| `POST /loans/:id/return` | curator | Sets its `returned_at`, and names the caller as `returned_by`. That's null while the machine is out, and for a loan that an older build ended |
| `GET /loans` | curator | Filter by `machine_id`, or by `status`: `out` or `returned` |
| `GET /healthz` | anyone | Says that the server is up, even if the database is down |

A list is `{"items": […], "next": …}`, with up to 200 items, and no `next` on its last page. Pass `next` as `?after=` for the rest, and `?limit=` for fewer. **An unknown filter is ignored,** and so is an empty one, so the misspelled `GET /loans?machine=2` lists every machine's loans.

A name, a type or a shelf's label has up to 200 characters, and a note or a reason has up to 2,000. None can hold a NUL, and only a note can be blank. **An invisible character, such as a zero-width space, doesn't count as blank.** A swap has 1 to 500 moves.

A write can be repeated with the same `Idempotency-Key` header. **Only one that was carried out gets its first reply,** and isn't done again. That lasts for a day, and doesn't apply to a new token. If the reply was over 1 MiB, the repeat gets 409 `already_done`. **A write that was refused is judged afresh when it's repeated.** So an approval that got `slot_taken` moves its parts if it's sent again once the slot is free. Each person's keys are their own, and using one again for a different request gets 409 `key_reused`.

A refusal is `{"error": "…"}`, and these have a `code` too:
- **422, wrong in itself:** `unknown_part`, `unknown_slot`, `wrong_type`, `part_named_twice`, `slot_named_twice`.
- **409, in conflict with how things stand:** `slot_taken`, `on_loan`, `parts_missing`, `swap_closed`, `loan_ended`, `home_taken`, `same_home`, `name_taken`, `nothing_missing`, `too_many_moves`, `home_changed`.

## Recalls
A plan sends each missing original to its home slot, and finds a place for each part that's in the way. NOTES.md has the rules. It has four lists, which are plain arrays with no pages, in order of part id, or slot id for `emptied`:
- `moves`: each has a `part_id`, `part_name`, `from`, `to`, `from_in` and `to_in`. The last two name the machine and slot as `found_in` does, and are null for a shelf.
- `blocked`: missing originals that are in a lent machine and stay there, as the missing list shows them.
- `emptied`: slots that hold a part now and would be left empty, each with its `slot_id`, `slot_name`, `machine_id` and `machine_name`.
- `borrowed`: other machines' originals that would still be in this one, as `GET /parts` shows them.

Filing works the plan out afresh. It's refused for the first of these: bad input, an unknown machine, `nothing_missing` if the machine is whole, `on_loan` if an original is blocked, and `too_many_moves` if the plan has **over 500 moves**. So large a plan is still shown whole, and you can make some of its moves by a plain swap first.

A filed recall is a swap like any other, and its moves are never worked out again. Its approval is first judged as any swap's is. If the moves are possible but would leave its machine missing an original, approval gets 409 `parts_missing`. Failing that, it gets 409 `home_changed` if they send a part to one of the machine's slots, and a correction has since made that part a spare or another machine's. Either way nothing moves, and it stays proposed.

## Histories
A part's history lists the moves that approved swaps and recalls have made of it, in the order in which they were made. It leaves out a move to where the part already was, and doesn't list the part's registration or corrections. Each entry has:
- `from` and `to`, with `from_in` and `to_in` as in a recall's plan.
- `moved_at`, which is the swap's `closed_at`. Don't sort by it, since it can tie or run backward if approvals overlap or the clock is set back.
- The swap's `swap_id`, `note` and `proposed_by`. **For a volunteer these are null unless the swap is their own,** since only curators learn what someone else has proposed.

## What's proved, checked and tested
`stet prove --thorough` checks the proofs, and `stet test --thorough --scripts` runs the tests. A rule that's *proved* holds for every input, by the claims in src/. One that the *database* checks is enforced on every write, whichever program sends it, and a test tries to break it with plain SQL.

| Rule | Proved | Database |
|-|-|-|
| A part only goes into a slot that it fits, and no slot holds two parts. | yes | yes |
| No part enters a lent machine, leaves it or moves inside it. | yes | yes |
| Moves of existing parts that keep those two rules are never judged impossible. | yes | no |
| A proposal is only accepted if its parts exist and fit, and no two are sent to one slot. | yes | no |
| Only approvals and registrations move parts. Each makes all of its own moves and no others, or fails. | yes | no |
| A swap only becomes approved if each of its parts is then where it was sent. | no | yes |
| A correction has to change the home, any new home has to fit and be free, and neither home may be in a lent machine. | yes | yes |
| A correction that keeps that rule is saved once, as it was sent. | yes | no |
| A home only changes along with a correction that records it, and is the home of just one part, which fits it. | no | yes |
| A recall's plan brings every original into its machine, apart from those in another machine that's lent, which it lists as blocked. | yes | no |
| A plan never takes another machine's original out of that machine. | yes | no |
| A plan's moves are possible as things stand, and send only the machine's own originals to it. The proof assumes that the database's rules hold. | yes | no |
| Filing a recall proposes just the moves of a fresh plan, and only if nothing is blocked. `POST /swaps` never files one. | yes | no |
| A recall's approval, and no other, is checked for `parts_missing` and then `home_changed` after its moves. | yes | no |
| A recall only becomes approved if its machine then has all of its originals, and each part that it sends there is one of them. | no | yes |
| A lent machine has all of its originals in it, and is on only one loan. | no | yes |
| A part is on a shelf or in a slot, and never both. | no | yes |
| Each move that takes a part somewhere else enters its history once, and stays there. | no | yes |
| A swap is closed once, and a loan ends once. Apart from that, no swap, loan or correction is rewritten. | no | yes |
| No account, machine, slot, part, swap, loan or correction is deleted or given another id. | no | yes |
| Whoever is named as approving, rejecting, lending, ending a loan or correcting is a curator or the admin. Whoever is named as withdrawing a swap proposed it. | no | yes |

**The proofs stop at the database.** Each takes the rows as they were loaded, and ends where its answer is handed over to be saved. They show that only three steps write to parts (adding one, saving moves and saving a correction), as long as src/access.stet gives no other way in.

**The database doesn't know who is calling,** where a part really came from, or that a part which moves has a swap. So another program could move a part that isn't in a lent machine, change a loose spare's type, call a new swap a recall, add a move to an open proposal, or put a move that went nowhere in a history. It could also save a blank or overlong shelf label, and any request that read it would get a 500.

**Everything else is only tested,** including these:
- The right rows are loaded, saved and shown, a valid request gets through, and a bad one gets the right refusal. Generated days at the museum are compared with a plain model of the spec.
- A history has no gaps and no extra moves. It's compared with the same model.
- A plan sends each original to its own slot, and each displaced part to the right place. Its order and its `emptied` and `borrowed` lists are compared with a model too.
- A swap is whole or untouched, and is judged as of its approval, which rests on its being one serializable transaction. Approvals, loans, returns, registrations, corrections and filings are tried with each single fault that the simulator has, but not with every pair.
- Requests that race keep the rules. Each race is tried in a dozen or so orders, and some are tried on two real servers.
- People can only do what their role allows, and only see what isn't private. The test of roles finds every route by itself.
- A revoked token stops working, even for a request that's on its way, and a token isn't logged or stored with its account.
- The person who's named as ending a loan is the one who sent the return.
- Each text that a route takes today is refused if it holds a NUL.
- Databases from older builds open with their data intact.
