import keys
import server/scenarios { anonymous }
import ./helpers { add_engineer, lead, test_keys, with_server }

with scenarios
with Keys, keys.KeyChecks = test_keys()

test "only a lead adds accounts and hands out tokens, and a new token ends the last one" {
  with_server(() => {
    (ann, bo) = (add_engineer("ann"), `{"name":"bo","role":"lead"}`)
    expect anonymous().post("/accounts", bo).status() == 401
    expect ann.post("/accounts", bo).status() == 403
    expect ann.post("/accounts/2/token", "").status() == 403
    expect lead().post("/accounts/9/token", "").status() == 404
    expect lead().post("/accounts/2/token", "").status() == 201
    expect ann.post("/accounts", bo).status() == 401
  })
}

test "the first lead is never told that ADMIN_TOKEN has ended while it still works" {
  with_server(() => {
    replaced = lead().post("/accounts/1/token", "")
    expect (replaced.status(), lead().get("/gaps").status()) == (409, 200)
    expect replaced.text_at("code") == "token_is_a_setting"
  })
}
