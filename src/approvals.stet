// A curator approves a swap, which makes all of its moves at once.
import server/db { Tx }
import server/http
import server/verbs { Verbs }
import ./access { Bearer, Curator, SwapId }
import ./layout { Moves }
import ./moving
import ./recalls
import ./swaps { Move, Swap }

pub fn add_routes(edit router: http.Router<Bearer>) {
  router.change("POST /swaps/:id/approve", approve)
}

// Each part in the list is moved, and each that's moved goes where the list says.
spec fn are_same_moves(moves: Moves, list: [Move]) -> Bool {
  (every move in list { moves.has(move.part_id) }) and every id, to in moves {
    any move in list { move.part_id == id and move.to == to }
  }
}

// Judges the moves by where the parts are now. If any step fails, the transaction is rolled back,
// so the swap stays proposed, and may be approved later.
fn approve(curator: Curator, edit tx: Tx, id: SwapId) -> Swap {
  // Parts only move once this swap has been marked approved, and the moves are all of its own.
  claim before moving.make_moves(_, _, made) {
    swaps.close(id: id, status: :approved) returned _
      and last swaps.find(id: found) returned swap
      and found == id
      and are_same_moves(made, swap.moves)
  }

  // What's checked as a recall's outcome is this swap, once its moves have been made.
  claim before recalls.check_outcome(_, recalled, checked) {
    last moving.make_moves(_, _, made) returned _
      and identical(checked, made)
      and last swaps.find(id: found) returned swap
      and found == id
      and recalled == swap.summary.value.recall_of
  }

  // An approval doesn't succeed without both of those steps.
  claim if succeeds {
    moving.make_moves returned _ and recalls.check_outcome returned _
  }

  swap = swaps.find_any(curator, edit tx, id)
  moves = Map.of(swap.moves, move => (move.part_id, copy move.to))
  swaps.mark_approved(curator, edit tx, id)
  moving.make_moves(curator, edit tx, moves)
  recalls.check_outcome(edit tx, swap.summary.value.recall_of, moves)
  swaps.find_any(curator, edit tx, id)
}
