# Museum donor parts register

An HTTP service on Postgres that tracks curator-approved part swaps between a museum's vintage machines, and clears a machine for loan only when its original parts are in it.

## Running it
Build it with `stet build`, which writes tmp/main. It needs Postgres 14 or later, and creates its own tables. Any number of copies can share the database. Stop any build from before `returned_by` when you upgrade: it can't name who ends a loan, so its returns then get a 500, and change nothing.

    export DATABASE_URL=postgres://museum@localhost/museum
    export ADMIN_TOKEN=$(openssl rand -hex 16)
    tmp/main &    # listens on 127.0.0.1:8080, unless HOST or PORT is set

The admin adds people and hands out their tokens. Here a volunteer takes the loom's valve out, which stops the loom from being lent:

    api() { curl -s "127.0.0.1:8080$3" -X "$2" -H "Authorization: Bearer $1" ${4:+--json "$4"}; echo; }
    api $ADMIN_TOKEN POST /accounts '{"name": "Cora", "role": "curator"}'
    api $ADMIN_TOKEN POST /accounts '{"name": "Vic", "role": "volunteer"}'
    CORA=$(api $ADMIN_TOKEN POST /accounts/2/token | cut -d'"' -f4)
    VIC=$(api $ADMIN_TOKEN POST /accounts/3/token | cut -d'"' -f4)

    api $CORA POST /machines '{"name": "Loom"}'
    api $CORA POST /machines/1/slots '{"name": "inlet", "part_type": "valve"}'
    api $CORA POST /parts '{"name": "V-17", "part_type": "valve", "home_slot_id": 1, "place": {"slot": 1}}'

    api $VIC POST /swaps '{"note": "It leaks.", "moves": [{"part_id": 1, "to": {"shelf": "B2"}}]}'
    api $CORA POST /swaps/1/approve
    api $CORA GET /machines/1/missing
    api $CORA POST /loans '{"machine_id": 1, "borrower": "The Old Mill"}'    # 409, parts_missing

To get the loom ready, a curator looks at the plan for recalling its originals, files that as a swap, and approves it. Displaced parts that have nowhere better to go are sent to the named shelf:

    api $CORA GET '/machines/1/recall?shelf=Store'
    api $CORA POST /machines/1/recall '{"shelf": "Store", "note": "For the Mill"}'
    api $CORA POST /swaps/2/approve

Anyone can then see where that valve has been:

    api $VIC GET /parts/1/history

If that valve was never the loom's, a curator corrects its home, on the record:

    api $CORA POST /parts/1/corrections '{"home_slot_id": null, "reason": "It is a spare."}'
    api $CORA GET /parts/1/corrections

## Routes
A curator may do all that a volunteer may, and the admin all that a curator may. A *place* is `{"slot": ID}` or `{"shelf": "LABEL"}`.

| Route | Who | What it takes or gives |
|-|-|-|
| `GET /me` | volunteer | The caller's account |
| `GET /accounts` | curator | Each person's `id`, `name` and `role`, even if their token is revoked. The admin isn't listed, and **has the id 1** |
| `POST /accounts` | admin | `name`, and a `role` of `volunteer` or `curator` |
| `POST /accounts/:id/token`, `DELETE /accounts/:id/token` | admin | Replaces or revokes the account's token. A token is shown once |
| `GET /machines`, `GET /machines/:id` | volunteer | Each says whether it `is_on_loan` |
| `POST /machines` | curator | `name` |
| `GET /machines/:id/slots` | volunteer | Each has its `part_id` and its `original_part_id` |
| `POST /machines/:id/slots` | curator | `name`, `part_type` |
| `GET /machines/:id/missing` | curator | Its originals that aren't in it. Each has its `place`, and `found_in` names the machine and slot that have it |
| `GET /machines/:id/recall?shelf=LABEL` | curator | The plan for bringing its missing originals back (see Recalls). It changes nothing |
| `POST /machines/:id/recall` | curator | `shelf`, and an optional `note`. Files a fresh plan's moves as the caller's proposal, if there are at most 500 |
| `GET /parts`, `GET /parts/:id` | volunteer | Filter by `part_type`, `shelf`, or the `machine_id` that they're in |
| `GET /parts/:id/history` | volunteer | The moves that it has made, oldest first (see Histories) |
| `POST /parts` | curator | `name`, `part_type`, `place`, and `home_slot_id`, which is null for a spare |
| `POST /parts/:id/corrections` | curator | `home_slot_id`, which is its true home or null for a spare, and a `reason`. It moves no part |
| `GET /parts/:id/corrections` | curator | Oldest first. Each has its `id`, `part_id`, `old_home_slot_id`, `new_home_slot_id`, `reason`, `corrected_by` and `corrected_at` |
| `POST /swaps` | volunteer | `moves`, each a `part_id` and the place that it goes `to`, and an optional `note` |
| `GET /swaps`, `GET /swaps/:id` | volunteer | Their own swaps, or all of them for a curator. Filter by `status`: `proposed`, `approved`, `rejected` or `withdrawn`. Each has a `recall_of`, which is a recall's machine, and otherwise null |
| `POST /swaps/:id/approve` | curator | Makes all of the moves at once, and records where each part came `from` |
| `POST /swaps/:id/reject` | curator | |
| `POST /swaps/:id/withdraw` | its proposer | |
| `POST /loans` | curator | `machine_id`, `borrower` |
| `POST /loans/:id/return` | curator | Sets its `returned_at`, and names the caller as `returned_by`. That's null while the machine is out, and for a loan that an older build ended |
| `GET /loans` | curator | Filter by `machine_id`, or by `status`: `out` or `returned` |
| `GET /healthz` | anyone | |

A list is `{"items": […], "next": …}`, with up to 200 items, and no `next` on its last page. Pass `next` as `?after=` for the rest, and `?limit=` for fewer.

A write can be repeated with the same `Idempotency-Key` header. **Only one that was carried out gets its first reply,** and isn't done again. That lasts for a day, and doesn't apply to a new token. If the reply was over 1 MiB, the repeat gets 409 `already_done`. **A write that was refused is judged afresh when it's repeated.** So an approval that got `slot_taken` moves its parts if it's sent again once the slot is free.

A refusal is `{"error": "…"}`, and these have a `code` too:
- **422, wrong in itself:** `unknown_part`, `unknown_slot`, `wrong_type`, `part_named_twice`, `slot_named_twice`.
- **409, in conflict with how things stand:** `slot_taken`, `on_loan`, `parts_missing`, `swap_closed`, `loan_ended`, `home_taken`, `same_home`, `name_taken`, `nothing_missing`, `too_many_moves`, `home_changed`.

## Recalls
A plan sends each missing original to its home slot, and finds a place for each part that's in the way. NOTES.md has the rules. It has four lists, which are plain arrays with no pages, in order of part id, or slot id for `emptied`:
- `moves`: each has a `part_id`, `part_name`, `from`, `to`, `from_in` and `to_in`. The last two name the machine and slot as `found_in` does, and are null for a shelf.
- `blocked`: missing originals that are in a lent machine and stay there, as the missing list shows them.
- `emptied`: slots that hold a part now and would be left empty, each with its `slot_id`, `slot_name`, `machine_id` and `machine_name`.
- `borrowed`: other machines' originals that would still be in this one, as `GET /parts` shows them.

Filing is refused with `nothing_missing` if the machine is whole, `on_loan` if an original is blocked, and `too_many_moves` if the plan has **over 500 moves**. For so large a job, make some of the moves by a plain swap first.

A filed recall is a swap like any other, and its moves are never worked out again. If they're possible but would leave its machine missing an original, approval gets 409 `parts_missing`. Failing that, it gets 409 `home_changed` if they send a part to one of the machine's slots, and a correction has since made that part a spare or another machine's. Either way nothing moves, and it stays proposed.

## Histories
A part's history lists the moves that approved swaps and recalls have made of it, in the order in which they were made. It leaves out a move to where the part already was. Each entry has:
- `from` and `to`, with `from_in` and `to_in` as in a recall's plan.
- `moved_at`, which is the swap's `closed_at`.
- The swap's `swap_id`, `note` and `proposed_by`. **For a volunteer these are null unless the swap is their own,** since only curators learn what someone else has proposed.

The first start on a database from before histories puts its moves in order, as NOTES.md says. If an older build goes on serving, its approvals are listed too.

## What's proved, checked and tested
**Proved,** by the claims in src/layout.stet, moving.stet, swaps.stet, parts.stet, corrections.stet, planning.stet, recalls.stet and main.stet:
- *Moves* are allowed exactly when each part exists and fits where it goes, no slot ends up with two parts, and no part enters a lent machine, leaves it or moves inside it. They're saved if they're allowed, and never otherwise.
- *A proposal* is only accepted if each of its parts exists and fits, and no two are sent to one slot. That check refuses nothing else, not even a taken slot.
- *Only an approval or a registration makes moves,* and neither succeeds without saving them. An approval makes all of its swap's moves and no others. A registration moves only the new part, to the place that was given.
- *A correction* is allowed exactly when it changes the home, any new home exists, fits and is free, and neither home is in a lent machine. It's saved if it's allowed, and never otherwise: once, with the part, home and reason that were sent.
- *A recall's plan* brings all of the machine's originals into it, apart from those in another machine that's lent, which it lists as blocked. That each goes to its own slot is only tested.
- *A plan does no harm.* It never takes another machine's original out of that machine. As long as the database's rules below hold, it sends only the machine's own originals to it, and its moves are allowed as things stand, so it leaves lent machines alone.
- *Filing a recall* proposes just the moves of a fresh plan for that machine and shelf, and only if nothing is blocked. `POST /swaps` never files a recall.
- *A recall's approval* only succeeds if its machine passes two checks after the moves: for missing originals, and then for any part that was sent to it and isn't its original. No other swap gets those checks. That they find what they look for isn't proved, but the database checks both too.

**Not proved:**
- *Lending and returning,* including that a machine is only lent with all of its originals. The database checks those rules.
- *Histories, who may do what, and that a swap is whole or untouched.* See the two lists below.
- *Reading and saving.* Each proof above takes the parts, slots and swaps as they were loaded, and ends where its answer is handed over to be saved. It's only tested that the right ones are loaded, that a save changes what it should and nothing else, and that replies show the result. The proofs do show that only three steps can write to parts (adding one loose, saving moves and saving a correction), as long as src/access.stet gives no other way in.
- *That a valid proposal, approval, registration or recall gets through from start to finish,* and which refusal a bad request gets. Those are only tested.

**Checked by the database at run time,** on each insert, update and delete, whichever program sends it (src/database.stet). A test tries to break each of these with plain SQL:
- A part is on a shelf or in one slot that it fits, and no slot holds two. It's never deleted.
- A slot is the home of at most one part, which fits it.
- A home only changes along with a new correction of that part, from that home to the new one. No correction is saved without its change, or ever edited or deleted.
- A lent machine has all of its original parts in it, and is on only one loan. No part enters it, leaves it or moves inside it, and no correction gives it an original or takes one away.
- A swap only becomes approved if, at that commit, each of its parts is where it was sent.
- A recall only becomes approved if, at that commit, its machine has all of its originals in it, and each part that it sends to that machine is one of them. A swap's `recall_of` never changes.
- A swap is closed once and never deleted. Its moves are never deleted, and none is added once it's closed. A move is only edited to record where its part came from, once, at approval.
- A move that takes its part somewhere else is entered in that part's history as its swap is approved. It's entered once, and the entry is never edited or deleted.
- A loan is never deleted, and is only edited to end it, once. That edit has to name who ended it, and nobody is named before then.
- No account, machine, slot, part, swap, loan or correction is deleted or given another id.
- Whoever is named as approving or rejecting a swap, lending a machine, ending a loan or correcting a home is a curator or the admin. Whoever is named as withdrawing a swap proposed it.

The database doesn't know who is really calling, whether the recorded origin is true, or that a part which moves has a swap. So another program could move a part that isn't in a lent machine, change a loose spare's type, call a new swap a recall, add a move to a swap that's still proposed, or enter a move in a history though it moved nothing. It could also save a shelf's label that's blank or too long, and any request that reads that row then gets a 500.

**Only tested:**
- *Who may do what.* Every route, including any that's added later, is tried as a volunteer against others' swaps and the curators' routes, and as a curator against accounts and their tokens.
- *That the person who's named as ending a loan is the one who sent the return,* even if two send it at once.
- *That a revoked token stops working, even for a request that's on its way.* Each kind of caller is tried with its token revoked or replaced halfway through a request. package.stet stops a route from taking one of the library's callers, which wouldn't notice.
- *What stays private.* A scene is played with two different borrowers, another with two different proposals, a third with one move made for two proposers with different notes, and a fourth with two reasons for a correction, and an outsider's replies have to be identical. A plain test checks that a token isn't logged, shown again or stored with its account.
- *The list of missing parts, each swap's record, each part's list of corrections, and that valid requests are accepted.* Generated days at the museum are compared with a plain model of the spec, and a search looks for requests that get a 500.
- *That a NUL is refused just where text that's too long is,* with its field's name, for each text that a route takes today.
- *That a history has each move once, no others and no gaps.* Histories are compared with the same model, and tried with approvals that race on two real servers, with faults during an approval, and with a clock that's set back.
- *Which parts a plan moves, where it sends the displaced ones, its order, and its `emptied` and `borrowed` lists.* Plans for generated collections are compared with a plain model of the rules, and on the server they're then filed and approved, and have to do just what they showed.
- *That a swap is whole or untouched, and judged as of its approval,* which rests on its being one serializable transaction. `stet test --thorough` tries every single fault that the simulator has, such as a crash or a lost reply, during an approval, a loan, a return, a registration, a correction and the filing of a recall. It doesn't try every pair of faults.
- *Races* between approvals, withdrawals, loans, returns, registrations, corrections and recalls, in a dozen or so orders each, and between two real servers on one database. A recall's approval is also held up while a swap, a registration or a correction leaves its machine short, and while a correction gives its part away.
- *That a database from before corrections opens,* and its homes can then be corrected. One from before recalls opens too, and none of its swaps is a recall. So does one from before histories, whose moves are then listed with no gaps, even if their times tie or run backward. In one from before `returned_by`, the loans are as they were, and only later returns name anyone.
