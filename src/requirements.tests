import keys
import server/scenarios { anonymous, kill, start }
import ./helpers { add_engineer, lead, post_requirement, test_keys, with_server }

with scenarios
with Keys, keys.KeyChecks = test_keys()

test "a new requirement is numbered, unverified, and outlasts a restart" {
  with_server(() => {
    ann = add_engineer("ann")
    added = ann.post(
      "/requirements",
      `
        {"title":"Overspeed","conditions":[
          {"text":"Fuel is cut off","limit":{"max":20,"unit":"ms"}}, {"text":"A fault is logged"}]}
        `,
    )
    expect added.status() == 201 and added.int_at("number") == 1
    expect added.json_at("is_verified") == "false"
    expect added.json_at("conditions.0.wording.limit") == `{"max":20.000000,"unit":"ms"}`
    expect added.text_at("conditions.1.status") == "unlinked"

    kill()
    start([])
    expect ann.get("/requirements/1").body == added.body
    expect ann.get("/requirements").text_at("items.0.title") == "Overspeed"
    expect ann.get("/wordings/2").text_at("text") == "A fault is logged"
    expect ann.get("/requirements/2").status() == 404
    expect anonymous().get("/requirements/1").status() == 401
  })
}

test "wordings share an id only if they're identical" {
  with_server(() => {
    id_for = [
      `{"text":"Fuel is off","limit":{"max":20,"unit":"ms"}}`,
      `{"text":" Fuel  is off","limit":{"max":20.0,"unit":"ms "}}`,
      `{"text":"Fuel is off","limit":{"max":21,"unit":"ms"}}`,
      `{"text":"Fuel is off","limit":{"min":20,"unit":"ms"}}`,
      `{"text":"Fuel is off","limit":{"min":0,"max":20,"unit":"ms"}}`,
      `{"text":"Fuel is off","limit":{"max":20,"unit":"Ms"}}`,
      `{"text":"Fuel is off"}`,
    ].map(wording => post_requirement([wording]).int_at("conditions.0.wording.id"))
    expect id_for[0] == id_for[1] and Set.of(id_for).size == 6
  })
}

test "each condition is shown with the wording that was sent for it, old or new" {
  with_server(() => {
    sent: List<Text> = [
      `{"text":"a","limit":{"min":-1.500000,"unit":"V"}}`,
      `{"text":"NULL"}`,
      `{"text":"a","limit":{"max":-1.500000,"unit":"V"}}`,
      `{"text":"{\"a\", \\}","limit":{"min":0.000001,"max":2.000000,"unit":"NULL"}}`,
      `{"text":"a"}`,
    ]

    _ = post_requirement([sent[4], sent[2]])
    added = post_requirement(sent)
    for at, wording in sent {
      id = added.int_at("conditions.{at}.wording.id")
      expect added.json_at("conditions.{at}.wording") == "\{\"id\":{id}," + wording[1..]
    }
  })
}

test "a requirement needs conditions that say something, and that differ" {
  with_server(() => {
    expect post_requirement([]).status() == 400
    expect post_requirement([`{"text":" "}`]).status() == 400
    expect post_requirement([`{"text":"a\u0000"}`]).status() == 400
    expect post_requirement([`{"text":"a","limit":{"min":2,"max":1}}`]).status() == 400
    expect post_requirement([`{"text":"a"}`, `{"text":"a "}`]).text_at("code")
      == "duplicate_condition"
    expect lead().get("/requirements").int_at("items.size") == 0
  })
}

test "a text, a title or a unit can have 20,000 bytes as it's sent, and no more" {
  with_server(() => {
    for (size, status) in [(20_000, 201), (20_001, 400)] {
      padded = json.quote("a".pad_end(size))
      expect post_requirement([`{"text":` + padded + "}"]).status() == status
      expect post_requirement([`{"text":"a","limit":{"max":1,"unit":` + padded + "}}"]).status()
        == status
      titled = `{"conditions":[{"text":"a"}],"title":` + padded + "}"
      expect lead().post("/requirements", titled).status() == status
    }
  })
}
