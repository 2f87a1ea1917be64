import server/scenarios { anonymous }
import ./museum { admin, with_server, with_token }

with scenarios

test "only a known token signs in" {
  with_server(() => {
    expect admin().get("/me").text_at("role") == "admin"
    expect anonymous().get("/me").status() == 401
    expect with_token("eve", "a guess at the admin's token").get("/me").status() == 401
  })
}
