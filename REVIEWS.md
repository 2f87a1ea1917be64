# Reviews

## 2027-01-07, of commit 5e39f51
I found no lost data, panic or 500, no way to see or change what isn't yours, and no breach of NOTES.md's rules 1 to 18. Two replies differ from what the documents promise, and both are small.

### What I tried
All of this was on the built program, with a real Postgres.
- **The rules:** 22,000 random steps over 100 collections, against a model of my own. It compared approvals, registrations, corrections, loans, missing lists, all four lists of a plan, and paged histories.
- **Strangers:** the private routes with no token, a wrong one and another volunteer's, and a token revoked while 40 of its requests were half sent.
- **Odd input:** labels and notes such as `NULL`, `a,b`, quotes, control characters and 200 emoji, malformed moves, and bad ids, limits and cursors.
- **Repeats and races:** 11 kinds of race, 120 times each, between two servers, including one `Idempotency-Key` sent four times at once. The logs showed deadlocks, which take a second each, but every request was retried and got a right answer.
- **Restarts:** 25 kills during a 500-move approval, each retried on the other server, and all of the database's connections cut.
- **The upgrade:** the build from before histories made about 130,000 moves with racing approvals, and went on approving while two new servers started. That took 9 seconds. All 500 histories had each move once, and no gaps.
- **Size:** a machine with 3,000 slots and 100 past loans, 500-move swaps and recalls, and a 3,000-move plan. Each of the requests that I timed took under 0.2 seconds.

### Bugs, worst first
1. **A refused write is carried out when it's repeated with the same `Idempotency-Key`.**
   - *Input:* part A is in slot L1. Propose B to L1, and approve that with `Idempotency-Key: g1`, which gets 409 `slot_taken`. Move A to a shelf by another swap. Send the same approval again, with the same key.
   - *Right answer:* the same 409, and nothing moves. README.md says that a write which is sent again with its key "gets the first reply", and makes no exception for a refusal.
   - *What it did:* 200, and B moved into L1. A loan that was refused with `parts_missing` likewise got 201 once the part was back. No rule about parts is broken, so the owner may prefer this, and then it's README.md that's wrong.
2. **A correction whose reason holds a NUL isn't refused for its body first.**
   - *Input:* `POST /parts/:id/corrections` for a spare, with `{"home_slot_id": null, "reason": "a\u0000b"}`.
   - *Right answer:* 400. NOTES.md puts a bad body first among a correction's refusals, and that reason gets 400 when nothing else is wrong.
   - *What it did:* 409 `same_home`, or 404 for an unknown part. Nothing was saved.

### For the owner to decide
NOTES.md allows each of these. I tried them, and each could hurt someone.
1. **A volunteer usually can't see why a part came out,** which is what the ticket on histories asked for. Vic's swap says "It leaks", and Wes gets null for its `note`, `swap_id` and `proposed_by`, so he may reuse the valve. The ticket gives those to anyone who's signed in. This is NOTES.md's open question.
2. **A machine can be lent without an original while two homes are being exchanged.** The Loom's valve A is on a shelf. A curator makes it a spare, as the first step of exchanging its home with B's. The Loom can now be lent, and the next correction gets 409 `on_loan` until it returns.
3. **An old recall can take a part out of its corrected home.** File the Loom's recall of A, which is in the Press. Correct A's home to the slot that it's in, and approve the recall. A moves to the Loom, and the Press now misses it. The owner has allowed this for a displaced part, but here the recalled part is no longer the Loom's at all.
4. **An old swap can strip a machine with no warning.** Propose A, which is on a shelf, to the Press. Put A back in the Loom by another swap, and approve the first. It takes A out of the Loom, and the proposal doesn't show the curator where A is.
5. **A machine can be lent with another's original in it,** with no warning. The other machine then can't be made whole or lent until it returns.
6. **A part's type can't be mended.** One that's registered as `Valve` never fits a `valve` slot, and can't be edited or deleted.
7. **A history's times can run backward.** With 12 approvals of one part at once, `moved_at` was out of order in 38 of 120 histories, though the entries were in the right order. A caller who sorts by it will see gaps.

## 2027-01-07, a second review, of commit 9e7c9ac
The code is the same as in the review above, so I looked where that didn't. **I found no new bug.** I didn't retry its two, which haven't been fixed.

### What I tried
All of this was on the built program, with a real Postgres.
- **A large museum:** 800 machines, 43,000 parts, 160,000 moves and 1,200 loans, all entered through the routes. Lists, plans, loans and 500-move approvals each took about 0.2 seconds or less, even straight after a dump and restore. The lists and the 70 histories that I compared came back intact.
- **The longest text at the largest size:** plans of up to 10,000 moves with every name at 200 emoji or control characters, which came whole in under a second, and full pages of histories, corrections and swaps with 2,000-character notes and reasons.
- **Unrelated work at once:** up to 48 callers, each swapping, recalling and lending their own machine, and large approvals during a steady import on the same or another server. No request failed. With eight callers all making 500-move swaps, the slowest took 12 seconds.
- **A loan that overtakes an approval:** I held up the move of a spare or a borrowed part into or out of a machine, and lent the machine meanwhile. Each approval got 409 `on_loan`.
- **A failing database:** down, silent, and losing its reply to a commit. Each request got 503, a write whose reply was lost said that it may have been done, and a repeat with its key did nothing twice. `/healthz` stayed up.
- **Keys and cursors:** a repeat on 12 kinds of write, one key from two people, a key after its token was replaced or the server upgraded, and 14,000 altered cursors. Nobody got another's reply, and nothing gave a 500.
- **Older builds:** the first release, the one before corrections and the one before recalls, each upgraded while in use, run beside this one, and started again afterward. Every history matched the approvals.
- **Starting:** 20 kills during the first start, a change of `ADMIN_TOKEN`, and README.md's example as it's written.

### For the owner to decide
These are beyond the seven above. I saw each, and wouldn't call any a bug, but each could hurt someone.
1. **Restoring a backup brings a revoked token back.** Back up, revoke a curator's token, and restore. The token works again, and I ended a loan with it. Ids that were given out after the backup are given out again too, so part 5 became another part. NOTES.md's rules 10 and 11 make no exception for a restore, and README.md doesn't say to revoke tokens again after one.
2. **A curator can't tell whose proposal they're approving.** It only says `proposed_by: 4`, and a curator gets 403 for `GET /accounts`. Revoking that volunteer's token leaves their proposals open and unmarked, and a curator then approved one that sent a part to "Vic's van".
3. **A machine whose originals haven't been entered yet can be lent,** with no warning. Add the Press and its slot, and lend it while its valve is on a shelf, unregistered. Registering the valve as its original then gets 409 `on_loan` until it returns.
4. **A loan doesn't record who ended it.** It has `lent_by`, but a return only sets `returned_at`, and the server's log gives just a checksum for the caller. So any curator can free a lent machine's parts without being named in the register. A return of the wrong loan can't be undone, except by making a new loan with a new date.
5. **A part that's registered in the wrong place gets a false history.** Register a valve in the Lathe by mistake, when it's on a shelf. Only a swap can mend that, and the history then says for good that it came out of the Lathe.
6. **A machine whose own valves have changed places is lent that way.** Its missing list and its plan are empty, and filing a recall gets `nothing_missing`. Only comparing the ids in its list of slots or parts shows it.

Smaller things:
- A misspelled filter is ignored, so `GET /loans?machine=2` lists every machine's loans.
- A zero-width space doesn't count as blank, so a machine's name or a correction's reason can be invisible.
- If `ADMIN_TOKEN` ends in a newline, the server starts, but the admin gets 401.
