import keys
import tasks
import server/scenarios { anonymous, start, wait }
import server/test_db
import ./main
import ./helpers {
  add_engineer, admin_token, lead, migrations_before, test_keys, with_server, with_token,
}

with scenarios
with Keys, keys.KeyChecks = test_keys()

test "only a lead adds accounts and hands out tokens, and a new token ends the last one" {
  with_server(() => {
    (ann, bo) = (add_engineer("ann"), `{"name":"bo","role":"lead"}`)
    expect anonymous().post("/accounts", bo).status() == 401
    expect ann.post("/accounts", bo).status() == 403
    expect ann.post("/accounts/2/token", "").status() == 403
    expect lead().post("/accounts/9/token", "").status() == 404
    expect lead().post("/accounts/2/token", "").status() == 201
    expect ann.post("/accounts", bo).status() == 401
  })
}

test "the first lead is never told that ADMIN_TOKEN has ended while it still works" {
  with_server(() => {
    replaced = lead().post("/accounts/1/token", "")
    expect (replaced.status(), lead().get("/gaps").status()) == (409, 200)
    expect replaced.text_at("code") == "token_is_a_setting"
  })
}

test "an upgrade ends a token that was stored for the first lead, and no other" {
  earlier_steps = migrations_before("add constraint admin_has_no_stored_token")
  stored: List<Sql> = [
    "update account set token_hash = sha256('first')",
    "insert into account (name, role, token_hash) values ('bo', 'lead', sha256('second'))",
  ]

  test_db.run(main.main, earlier_steps, inserts: stored, () => {
    expect ["first", "second"].map(token => with_token("holder", token).get("/gaps").status())
      == [401, 200]
  })
}

test "a token that has ended can't take its account back by a request that it had begun" {
  with_server(() => {
    _ = lead().post("/accounts", `{"name":"bo","role":"lead"}`)
    thief = with_token("thief", lead().post("/accounts/2/token", "").text_at("token"))
    replies = tasks.map_index(2, at => {
      if at == 0 {
        return thief.with_slow_body(1s).post("/accounts/2/token", `{    }`)
      }

      wait(200ms)
      lead().post("/accounts/2/token", "")
    })

    expect replies.map(reply => reply.status()) == [401, 201]
    expect with_token("bo", replies[1].text_at("token")).get("/gaps").status() == 200
  })
}

test "a token that has ended can't finish a read or a write that it had begun" {
  (method, path) = each(("GET", "/requirements"), ("GET", "/gaps"), ("POST", "/requirements"))
  with_server(() => {
    (thief, body) = (add_engineer("ann"), `{"title":"a","conditions":[{"text":"a"}]}`)
    statuses = tasks.map_index(2, at => {
      if at == 0 {
        return thief.with_slow_body(1s).call(method, path, body).status()
      }

      wait(200ms)
      lead().post("/accounts/2/token", "").status()
    })

    expect statuses == [401, 201] and lead().get("/requirements").int_at("items.size") == 0
  })
}

// Account 1 is the first lead, 2 is another lead, and 3 is an engineer.
type Account = Int where 1 <= it <= 3
type Handover = by_route(Account) | by_setting
type Handovers = List<Handover> where it.size <= 6

test "each account answers to the last token that it was given, and to no other" (
  handovers: Handovers,
) {
  Keys.put("ADMIN_TOKEN", admin_token.bytes)
  with_server(() => {
    for role in ["lead", "engineer"] {
      _ = lead().post("/accounts", json.object().put("name", role).put("role", role).finish())
    }

    var given: List<Text> = [admin_token]
    var latest: Map<Int, Text> = Map.of_pairs([(1, given[0])])
    for handover in handovers {
      match handover {
        :by_route(account) => {
          reply = with_token("admin", latest[1]).post("/accounts/{account}/token", "")
          if (account, reply.status()) != (1, 409) {
            latest[account] = reply.text_at("token")
            given.push(latest[account])
          }
        }
        :by_setting => {
          latest[1] = "{admin_token}, number {given.size}"
          given.push(latest[1])
          Keys.put("ADMIN_TOKEN", latest[1].bytes)
          start([])
        }
      }

      for token in given {
        expect with_token("holder", token).get("/gaps").status()
          == if latest.values().has(token) { 200 } else { 401 }
      }
    }
  })
}
