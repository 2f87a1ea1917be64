# Museum donor parts register

An HTTP service on Postgres that tracks curator-approved part swaps between a museum's vintage machines, and clears a machine for loan only when its original parts are in it.

## Running it
Build it with `stet build`, which writes tmp/main. It needs Postgres 14 or later, and creates its own tables. Any number of copies can share the database.

    export DATABASE_URL=postgres://museum@localhost/museum
    export ADMIN_TOKEN=$(openssl rand -hex 16)
    tmp/main &    # listens on 127.0.0.1:8080, unless HOST or PORT is set

The admin adds people and hands out their tokens. Here a volunteer takes the loom's valve out, which stops the loom from being lent:

    api() { curl -s "127.0.0.1:8080$3" -X "$2" -H "Authorization: Bearer $1" ${4:+--json "$4"}; echo; }
    api $ADMIN_TOKEN POST /accounts '{"name": "Cora", "role": "curator"}'
    api $ADMIN_TOKEN POST /accounts '{"name": "Vic", "role": "volunteer"}'
    CORA=$(api $ADMIN_TOKEN POST /accounts/2/token | cut -d'"' -f4)
    VIC=$(api $ADMIN_TOKEN POST /accounts/3/token | cut -d'"' -f4)

    api $CORA POST /machines '{"name": "Loom"}'
    api $CORA POST /machines/1/slots '{"name": "inlet", "part_type": "valve"}'
    api $CORA POST /parts '{"name": "V-17", "part_type": "valve", "home_slot_id": 1, "place": {"slot": 1}}'

    api $VIC POST /swaps '{"note": "It leaks.", "moves": [{"part_id": 1, "to": {"shelf": "B2"}}]}'
    api $CORA POST /swaps/1/approve
    api $CORA GET /machines/1/missing
    api $CORA POST /loans '{"machine_id": 1, "borrower": "The Old Mill"}'    # 409, parts_missing

## Routes
A curator may do all that a volunteer may, and the admin all that a curator may. A *place* is `{"slot": ID}` or `{"shelf": "LABEL"}`.

| Route | Who | What it takes or gives |
|-|-|-|
| `GET /me` | volunteer | The caller's account |
| `GET /accounts`, `POST /accounts` | admin | `name`, and a `role` of `volunteer` or `curator` |
| `POST /accounts/:id/token`, `DELETE /accounts/:id/token` | admin | Replaces or revokes the account's token. A token is shown once |
| `GET /machines`, `GET /machines/:id` | volunteer | Each says whether it `is_on_loan` |
| `POST /machines` | curator | `name` |
| `GET /machines/:id/slots` | volunteer | Each has its `part_id` and its `original_part_id` |
| `POST /machines/:id/slots` | curator | `name`, `part_type` |
| `GET /machines/:id/missing` | curator | Its originals that aren't in it. Each has its `place`, and `found_in` names the machine and slot that have it |
| `GET /parts`, `GET /parts/:id` | volunteer | Filter by `part_type`, `shelf`, or the `machine_id` that they're in |
| `POST /parts` | curator | `name`, `part_type`, `place`, and `home_slot_id`, which is null for a spare |
| `POST /swaps` | volunteer | `moves`, each a `part_id` and the place that it goes `to`, and an optional `note` |
| `GET /swaps`, `GET /swaps/:id` | volunteer | Their own swaps, or all of them for a curator. Filter by `status`: `proposed`, `approved`, `rejected` or `withdrawn` |
| `POST /swaps/:id/approve` | curator | Makes all of the moves at once, and records where each part came `from` |
| `POST /swaps/:id/reject` | curator | |
| `POST /swaps/:id/withdraw` | its proposer | |
| `POST /loans` | curator | `machine_id`, `borrower` |
| `POST /loans/:id/return` | curator | |
| `GET /loans` | curator | Filter by `machine_id`, or by `status`: `out` or `returned` |
| `GET /healthz` | anyone | |

A list is `{"items": […], "next": …}`, with up to 200 items, and no `next` on its last page. Pass `next` as `?after=` for the rest, and `?limit=` for fewer. A write that's sent again with the same `Idempotency-Key` header gets the first reply, apart from a new token.

A refusal is `{"error": "…"}`, and these have a `code` too:
- **422, wrong in itself:** `unknown_part`, `unknown_slot`, `wrong_type`, `part_named_twice`, `slot_named_twice`.
- **409, in conflict with how things stand:** `slot_taken`, `on_loan`, `parts_missing`, `swap_closed`, `loan_ended`, `home_taken`, `name_taken`.

## What's proved, checked and tested
**Proved** (src/layout.stet and src/moving.stet): given the parts and slots that were loaded, a set of moves is judged possible exactly when each part exists and fits where it goes, no slot ends up with two parts, and every slot of a lent machine holds what it did before. Moves are only saved after passing that judgment. Loading the right rows and saving the moves are only tested.

**Checked by the database on every write,** whatever makes it (src/database.stet):
- A part is on a shelf or in one slot that it fits, and no slot holds two.
- A lent machine has all of its original parts in it, and is on only one loan.
- A part's home never changes, and a closed swap is never opened again.

**Only tested:** who may do what; the list of missing parts; and that a swap is whole or untouched, and judged as of its approval, which rests on its being one serializable transaction. The tests compare the server with a plain model of the spec, race swaps against each other and against loans, inject crashes and lost replies into an approval, and run two real servers on one database.
