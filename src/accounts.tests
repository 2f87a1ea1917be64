import json
import tasks
import server/scenarios { TestClient, anonymous, wait }
import server/test_db
import ./museum { new_person, admin, with_server, with_token }

with scenarios

test "only a known token signs in" {
  with_server(() => {
    expect admin().get("/me").text_at("role") == "admin"
    expect anonymous().get("/me").status() == 401
    expect with_token("eve", "a guess at the admin's token").get("/me").status() == 401
  })
}

test "a token works until it's replaced or revoked" {
  with_server(() => {
    first = new_person("vic", "volunteer")
    expect first.get("/me").text_at("role") == "volunteer"
    path = "/accounts/{first.get("/me").int_at("id")}/token"

    second = with_token("vic", admin().post(path, "").text_at("token"))
    expect first.get("/me").status() == 401
    expect second.get("/me").text_at("name") == "vic"

    expect admin().delete(path).status() == 204
    expect second.get("/me").status() == 401
    expect admin().get("/accounts").text_at("items.0.name") == "vic"
  })
}

test "a curator who's revoked while sending a loan doesn't lend the machine" {
  museum.with_hall(hall => {
    (loan, revocation) = tasks.all(
      () => museum.lend(hall.cora.with_slow_body(2s), hall.loom),
      () => {
        wait(1s)
        admin().delete("/accounts/2/token")
      },
    )

    expect revocation.status() == 204 and loan.status() == 401
    expect test_db.rows("select id from loan").is_empty()
  })
}

// Each kind of caller, by each kind of route. All of these work for the hall's curator, once she
// has proposed a swap and lent the press, and the loom misses an original.
const requests: List<(Text, Text, Text)> = [
  ("GET", "/me", "\{}"),
  ("GET", "/accounts", "\{}"),
  ("GET", "/parts/1", "\{}"),
  ("POST", "/swaps", `{"moves":[{"part_id":1,"to":{"shelf":"C"}}]}`),
  ("POST", "/swaps/1/withdraw", "\{}"),
  ("GET", "/swaps", "\{}"),
  ("GET", "/swaps/1", "\{}"),
  ("GET", "/loans", "\{}"),
  ("GET", "/machines/1/missing", "\{}"),
  ("GET", "/machines/1/recall?shelf=B", "\{}"),
  ("POST", "/machines/1/recall", `{"shelf":"B"}`),
  ("GET", "/parts/2/corrections", "\{}"),
  ("POST", "/parts/2/corrections", `{"home_slot_id":null,"reason":"A slip"}`),
  ("POST", "/swaps/1/approve", "\{}"),
  ("POST", "/loans/1/return", "\{}"),
]

test "a request is only carried out if its token still works then" {
  (method, path, body) = each(requests)
  change = each("none", "revoke", "replace")
  museum.with_hall(hall => {
    _ = museum.created(museum.propose(hall.cora, [(hall.spare, :shelf("B"))]))
    _ = museum.created(hall.lend(hall.press))
    _ = museum.new_part(museum.new_slot(hall.loom, "bypass"), :shelf("A"))

    (reply, _) = tasks.all(
      () => hall.cora.with_slow_body(2s).call(method, path, body),
      () => {
        wait(1s)
        if change == "revoke" { expect admin().delete("/accounts/2/token").status() == 204 }
        if change == "replace" { expect admin().post("/accounts/2/token", "").status() == 201 }
      },
    )

    if change == "none" { expect reply.status() is 200 | 201 } else { expect reply.status() == 401 }
  })
}

test "a curator gets the admin's list of people, even those who are revoked" {
  with_server(() => {
    (cora, _) = (new_person("Cora", "curator"), new_person("Dee", "curator"))
    (vic, _) = (new_person("Vic", "volunteer"), new_person("Wes", "volunteer"))
    expect admin().delete("/accounts/5/token").status() == 204

    list = cora.get("/accounts")
    expect list.status() == 200 and list.body == admin().get("/accounts").body
    expect list.json_at("items")
      == `[{"id":2,"name":"Cora","role":"curator"},{"id":3,"name":"Dee","role":"curator"},`
        + `{"id":4,"name":"Vic","role":"volunteer"},{"id":5,"name":"Wes","role":"volunteer"}]`
    expect vic.get("/accounts").status() == 403

    expect cora.post("/accounts/3/token", "").status() == 403
    expect cora.delete("/accounts/3/token").status() == 403
  })
}

// Each name that a curator finds in the list of people, reading it one to a page.
fn names_known_to(curator: TestClient) -> Map<Int, Text> {
  var names = Map<Int, Text>(), path: Text = "/accounts?limit=1"
  loop {
    reply = curator.get(path)
    expect reply.status() == 200
    names[reply.int_at("items.0.id")] = reply.text_at("items.0.name")
    next = json.parse(reply.body).at("next").opt_text() else return names
    path = "/accounts?limit=1&after={next}"
  }
}

test "a curator can put a name to everyone whom the register names" {
  museum.with_hall(hall => {
    (dee, wes) = (new_person("dee", "curator"), new_person("wes", "volunteer"))
    for person in [admin(), dee] {
      swap = museum.created(museum.propose(wes, [(hall.spare, :shelf("B"))]))
      expect museum.approve(person, swap).status() == 200
      for home in [none, some(hall.loom_slot)] {
        _ = museum.created(museum.correct(person, hall.loom_valve, home))
      }

      loan = museum.created(museum.lend(person, hall.loom))
      expect person.post("/loans/{loan}/return", "").status() == 200
    }

    for id in [4, 5] {
      expect admin().delete("/accounts/{id}/token").status() == 204
    }

    var names = names_known_to(hall.cora)
    names[1] = "admin"  // README.md gives this id.
    named = test_db.rows("""
      select id, name from account where id in (
        select proposed_by from swap union select closed_by from swap
        union select corrected_by from correction union select lent_by from loan
        union select returned_by from loan)
      """)
    expect named.size == 3
    for person in named {
      expect person[0]?.to_int() is some(id) and names.get(id) == person[1]
    }
  })
}

test "only the admin manages accounts" {
  with_server(() => {
    for person in [new_person("vic", "volunteer"), new_person("cora", "curator")] {
      expect person.post("/accounts", `{"name":"eve","role":"curator"}`).status() == 403
      expect person.post("/accounts/2/token", "").status() == 403
      expect person.delete("/accounts/2/token").status() == 403
    }
  })
}

test "no stored token is an admin's" {
  with_server(() => {
    expect admin().post("/accounts", `{"name":"eve","role":"admin"}`).status() == 400
    expect admin().post("/accounts/1/token", "").status() == 404
  })
}

test "a name can't be blank, too long or hold a NUL" {
  with_server(() => {
    for name in ["", " \t", "a".repeat(201), "a\0b"] {
      body = json.object().put("name", name).put("role", "curator").finish()
      expect admin().post("/accounts", body).status() == 400
    }

    _ = new_person("a".repeat(200), "curator")
  })
}

test "a token isn't stored, logged or shown again" {
  with_server(() => {
    since = scenarios.checkpoint()
    id = museum.created(admin().post("/accounts", `{"name":"vic","role":"volunteer"}`))
    issuer = admin().with_header("idempotency-key", "k")
    token = issuer.post("/accounts/{id}/token", "").text_at("token")

    me = with_token("vic", token).get("/me")
    expect me.status() == 200 and not me.contains(token)
    expect not admin().get("/accounts").contains(token)
    expect not since.was_logged(token)

    [[some(stored)]] = test_db.rows(
      "select encode(token_hash, 'escape') || token_hash::text from account where id = 2"
    ) else panic("the account has a hash")
    expect not stored.contains(token)
    expect not issuer.post("/accounts/{id}/token", "").contains(token)
  })
}
