import server/scenarios
import ./museum { new_machine, new_person, new_slot, admin, is_refusal, with_server }

with scenarios

test "a curator registers machines and slots, and a volunteer only reads them" {
  with_server(() => {
    (cora, vic) = (new_person("cora", "curator"), new_person("vic", "volunteer"))
    expect vic.post("/machines", `{"name":"Loom"}`).status() == 403
    loom = cora.post("/machines", `{"name":"Loom"}`).int_at("id")

    slot = `{"name":"left","part_type":"shuttle"}`
    expect vic.post("/machines/{loom}/slots", slot).status() == 403
    expect cora.post("/machines/{loom}/slots", slot).status() == 201
    _ = new_slot(new_machine("Press"), "left")

    expect vic.get("/machines/{loom}").text_at("name") == "Loom"
    slots = vic.get("/machines/{loom}/slots")
    expect slots.int_at("items.size") == 1 and slots.text_at("items.0.part_type") == "shuttle"
  })
}

test "a name is used once among machines, and once among a machine's slots" {
  with_server(() => {
    loom = new_machine("Loom")
    _ = new_slot(loom, "left")
    expect is_refusal(admin().post("/machines", `{"name":"Loom"}`), 409, "name_taken")
    again = admin().post("/machines/{loom}/slots", `{"name":"left","part_type":"belt"}`)
    expect is_refusal(again, 409, "name_taken")
  })
}

test "an unknown machine isn't found" {
  with_server(() => {
    expect admin().get("/machines/7").status() == 404
    expect admin().get("/machines/7/slots").status() == 404
    expect admin().post("/machines/7/slots", `{"name":"a","part_type":"b"}`).status() == 404
  })
}

test "a list comes in pages" {
  with_server(() => {
    for name in ["Loom", "Press", "Lathe"] { _ = new_machine(name) }
    first = admin().get("/machines?limit=2")
    expect first.int_at("items.size") == 2
    rest = admin().get("/machines?after={first.text_at("next")}")
    expect rest.int_at("items.size") == 1 and rest.text_at("items.0.name") == "Lathe"
  })
}
