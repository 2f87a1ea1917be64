import server/scenarios { Reply }
import server/test_db
import ./museum { with_hall }

with scenarios

fn saved_rows() -> List<List<Text?>> {
  test_db.rows("""
    select account::text from account union all select machine::text from machine
    union all select slot::text from slot union all select part::text from part
    union all select swap::text from swap union all select loan::text from loan
    union all select correction::text from correction order by 1
    """)
}

fn refuses_field(reply: Reply, field: Str) -> Bool {
  reply.status() == 400 and reply.text_at("error").contains(field)
}

// Each has something else wrong with it too. Part 1 is a spare, and the loom misses an original.
const doubly_wrong: List<(Text, Text, Text)> = [
  ("reason", "/parts/1/corrections", `{"home_slot_id":null,"reason":"a\u0000b"}`),
  ("reason", "/parts/99/corrections", `{"home_slot_id":null,"reason":"a\u0000b"}`),
  ("borrower", "/loans", `{"machine_id":1,"borrower":"a\u0000b"}`),
  ("note", "/swaps", `{"note":"a\u0000b","moves":[{"part_id":99,"to":{"shelf":"B"}}]}`),
  ("shelf", "/swaps", `{"moves":[{"part_id":99,"to":{"shelf":"a\u0000b"}}]}`),
  (
    "name",
    "/parts",
    `{"name":"a\u0000b","part_type":"valve","home_slot_id":99,"place":{"shelf":"B"}}`,
  ),
  ("part_type", "/machines/99/slots", `{"name":"inlet","part_type":"a\u0000b"}`),
]

test "a NUL is refused first, with its field's name, and nothing is saved" {
  with_hall(hall => {
    expect hall.swap([(hall.loom_valve, :shelf("B"))]).status() == 200
    before = saved_rows()
    (field, path, body) = each(doubly_wrong)
    expect refuses_field(hall.cora.post(path, body), field)
    expect saved_rows() == before
  })
}
