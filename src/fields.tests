import json
import server/scenarios { Reply, TestClient, anonymous }
import ./museum { admin, with_hall }
import ./plain_sql { saved_rows }

with scenarios

fn refuses_field(reply: Reply, field: Str) -> Bool {
  reply.status() == 400 and reply.text_at("error").contains(field)
}

// Each has something else wrong with it too. Part 1 is a spare, and the loom misses an original.
const doubly_wrong: List<(Text, Text, Text)> = [
  ("reason", "/parts/1/corrections", `{"home_slot_id":null,"reason":"a\u0000b"}`),
  ("reason", "/parts/99/corrections", `{"home_slot_id":null,"reason":"a\u0000b"}`),
  ("borrower", "/loans", `{"machine_id":1,"borrower":"a\u0000b"}`),
  ("note", "/swaps", `{"note":"a\u0000b","moves":[{"part_id":99,"to":{"shelf":"B"}}]}`),
  ("shelf", "/swaps", `{"moves":[{"part_id":99,"to":{"shelf":"a\u0000b"}}]}`),
  (
    "name",
    "/parts",
    `{"name":"a\u0000b","part_type":"valve","home_slot_id":99,"place":{"shelf":"B"}}`,
  ),
  ("part_type", "/machines/99/slots", `{"name":"inlet","part_type":"a\u0000b"}`),
]

test "a NUL is refused first, with its field's name, and nothing is saved" {
  with_hall(hall => {
    expect hall.swap([(hall.loom_valve, :shelf("B"))]).status() == 200
    before = saved_rows()
    (field, path, body) = each(doubly_wrong)
    expect refuses_field(hall.cora.post(path, body), field)
    expect saved_rows() == before
  })
}

// Every text that a route takes: its field, the path and the body, which is empty for a GET. The
// text goes at TEXT, and an id at ID.
const text_inputs: List<(Text, Text, Text)> = [
  ("name", "/accounts", `{"name":TEXT,"role":"curator"}`),
  ("name", "/machines", `{"name":TEXT}`),
  ("name", "/machines/ID/slots", `{"name":TEXT,"part_type":"valve"}`),
  ("part_type", "/machines/ID/slots", `{"name":"inlet","part_type":TEXT}`),
  ("shelf", "/machines/ID/recall?shelf=TEXT", ""),
  ("shelf", "/machines/ID/recall", `{"shelf":TEXT}`),
  ("note", "/machines/ID/recall", `{"shelf":"B","note":TEXT}`),
  ("part_type", "/parts?part_type=TEXT", ""),
  ("shelf", "/parts?shelf=TEXT", ""),
  ("name", "/parts", `{"name":TEXT,"part_type":"valve","home_slot_id":ID,"place":{"shelf":"B"}}`),
  ("part_type", "/parts", `{"name":"V","part_type":TEXT,"home_slot_id":ID,"place":{"shelf":"B"}}`),
  ("shelf", "/parts", `{"name":"V","part_type":"valve","home_slot_id":ID,"place":{"shelf":TEXT}}`),
  ("reason", "/parts/ID/corrections", `{"home_slot_id":null,"reason":TEXT}`),
  ("note", "/swaps", `{"note":TEXT,"moves":[{"part_id":ID,"to":{"shelf":"B"}}]}`),
  ("shelf", "/swaps", `{"moves":[{"part_id":ID,"to":{"shelf":TEXT}}]}`),
  ("borrower", "/loans", `{"machine_id":ID,"borrower":TEXT}`),
]

fn send(by: TestClient, path: Str, body: Str, id: Str, text: Str) -> Reply {
  target = path.replace("ID", id).replace("TEXT", text.percent_encode())
  if body.is_empty() { return by.get(target) }
  by.post(target, body.replace("ID", id).replace("TEXT", json.quote(text)))
}

// Short enough that a NUL is all that's wrong.
type Scrap = Text where it.char_count() <= 99

test "on every route, a NUL is refused just where text that's too long is" (
  head: Scrap,
  tail: Scrap,
) {
  set_time_limit(5m)
  with_hall(hall => {
    before = saved_rows()
    for (field, path, body) in text_inputs {
      for id in ["1", "2", "99"] {
        for by in [admin(), hall.vic, anonymous()] {
          too_long = send(by, path, body, id, "a".repeat(2_001))
          with_nul = send(by, path, body, id, "{head}\0{tail}")
          expect with_nul.status() == too_long.status()
          expect too_long.status() is 401 | 403 or refuses_field(with_nul, field)
        }
      }
    }

    expect saved_rows() == before
  })
}
