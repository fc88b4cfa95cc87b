// What the scenes share. A scene runs the real server beside an empty database, on a simulated
// network and clock.
import json
import keys { FakeKeys }
import sql
import server/db { Schema }
import server/scenarios { Reply, TestClient, as_user, checkpoint, wait }
import server/test_db
import ./database
import ./main

pub const admin_token: Str = "the admin's token for tests"

// The test database accepts any client, so its password is empty.
pub fn test_keys() -> FakeKeys {
  FakeKeys.with_keys([("DATABASE_URL", "".bytes), ("ADMIN_TOKEN", admin_token.bytes)])
}

pub fn with_token(name: Str, token: Str) -> TestClient {
  as_user(name).with_header("authorization", "Bearer {token}")
}

pub fn lead() -> TestClient { with_token("admin", admin_token) }

pub fn add_engineer(name: Str) -> TestClient {
  body = json.object().put("name", name).put("role", "engineer").finish()
  id = lead().post("/accounts", body).int_at("id")
  with_token(name, lead().post("/accounts/{id}/token", "").text_at("token"))
}

pub fn with_server(scene: fn()) { test_db.run(main.main, database.Migrations.steps, scene) }

// The migrations that a database had run before an upgrade. A step's name is private to the
// library, so the upgrade's first step is known by a piece of its SQL.
pub fn migrations_before(piece: Str) -> List<db.Step> {
  steps = database.Migrations.steps
  at = steps.find_where(step => step.statement().with_placeholders().contains(piece))
    else panic("a migration has that SQL")
  copy steps[..at]
}

// Each kind of id has a range of its own here, so that one can't pass for another.
pub fn with_distinct_ids(scene: fn()) {
  restarts: List<Sql> = [
    "alter table requirement alter number restart with 10000",
    "alter sequence condition_id_seq restart with 20000",
    "alter sequence wording_id_seq restart with 30000",
    "alter sequence result_id_seq restart with 40000",
    "alter sequence review_id_seq restart with 50000",
  ]

  test_db.run(main.main, database.Migrations.steps, inserts: restarts, scene)
}

pub const fuel: Str = "Fuel is cut off"
pub const logged: Str = "An overspeed is logged"

pub fn wording_json(text: Str, most_ms: Int? = none) -> Text {
  var body = json.object().put("text", text)
  if most_ms is some(most) {
    body = body.object("limit", json.object().put("max", most).put("unit", "ms"))
  }

  body.finish()
}

// Each wording is JSON, as from `wording_json`.
pub fn post_requirement(wordings: [Text], client: TestClient = lead()) -> Reply {
  client.post("/requirements", `{"title":"Overspeed","conditions":[` + wordings.join(",") + "]}")
}

// Adds a requirement with a condition for each text, and returns its number and their ids.
pub fn add_requirement(texts: [Str]) -> (Int, List<Int>) {
  added = post_requirement(texts.map(text => wording_json(text)))
  (added.int_at("number"), ints_in(added, "conditions"))
}

// Adds a requirement with just the fuel condition, and returns that condition's id.
pub fn add_fuel(most_ms: Int) -> Int {
  post_requirement([wording_json(fuel, most_ms)]).int_at("conditions.0.id")
}

pub fn wording_of(condition: Int) -> Int {
  lead().get("/conditions/{condition}").int_at("wording.id")
}

pub fn status_of(condition: Int) -> Text { lead().get("/conditions/{condition}").text_at("status") }

pub fn is_verified(number: Int) -> Bool {
  lead().get("/requirements/{number}").json_at("is_verified") == "true"
}

pub fn link(condition: Int, test: Str, client: TestClient = lead()) -> Reply {
  client.put("/conditions/{condition}/tests/{test}", "")
}

// Sends a single result, for one condition.
pub fn send_result(
  condition: Int,
  test: Str,
  wording: Int,
  outcome: Str,
  client: TestClient = lead(),
  ran_at: Text? = none,
) -> Reply {
  var body = json.object().put("wording_id", wording).put("outcome", outcome)
  if ran_at is some(text) { body = body.put("ran_at", text) }
  client.post("/conditions/{condition}/tests/{test}/results", body.finish())
}

// The scene's clock, a moment after all that has happened so far.
pub fn read_clock() -> Text {
  wait(2ms)
  "{Moment.from_ms(checkpoint().at)}"
}

// Sends a report of a whole run, which began just now unless `ran_at` says otherwise.
pub fn send_report(
  test: Str,
  outcome: Str,
  ran_at: Text? = none,
  client: TestClient = lead(),
) -> Reply {
  body = json.object().put("outcome", outcome).put("ran_at", ran_at else read_clock()).finish()
  client.post("/tests/{test}/results", body)
}

// Links the test, and sends its result against the condition's current wording.
pub fn run_test(condition: Int, test: Str, outcome: Str) {
  expect link(condition, test).status() == 200
  expect send_result(condition, test, wording_of(condition), outcome).status() == 201
}

pub fn reword(
  condition: Int,
  text: Str,
  most_ms: Int? = none,
  client: TestClient = lead(),
) -> Reply {
  client.put("/conditions/{condition}/wording", wording_json(text, most_ms))
}

// Returns the number in `field` of each item of a list in the reply.
pub fn ints_in(reply: Reply, list: Str, field: Str = "id") -> List<Int> {
  List.filled_by(reply.int_at("{list}.size"), at => reply.int_at("{list}.{at}.{field}"))
}

pub fn listed(path: Str) -> List<Int> { ints_in(lead().get(path), "items") }

// Follows `next` to the end of a list, and returns each page's ids. The path has to have a query.
pub fn pages(path: Str, after: Text = "") -> List<List<Int>> {
  page = lead().get("{path}&after={after}")
  ids: List<List<Int>> = [ints_in(page, "items")]
  next = json.parse(page.body).at("next").opt_text() else return ids
  ids + pages(path, next)
}

pub fn split_into(number: Int, parts: [List<Int>], client: TestClient = lead()) -> Reply {
  stated = parts.map(ids => json.object().put("title", "Part").put("conditions", ids).finish())
  client.post("/requirements/{number}/split", `{"into":[` + stated.join(",") + "]}")
}

pub fn shown(number: Int) -> Reply { lead().get("/requirements/{number}") }

pub fn heir_of(condition: Int) -> Int { lead().get("/conditions/{condition}").int_at("became") }

pub fn merge_pair(first: Int, second: Int, client: TestClient = lead()) -> Reply {
  body = json.object().put("requirements", [first, second]).put("title", "Merged").finish()
  client.post("/requirements/merge", body)
}

// Each item of `seen` is a condition, and the wording that the reviewer read.
pub fn review(
  number: Int,
  seen: [(Int, Int)],
  verdict: Str = "approved",
  client: TestClient = lead(),
) -> Reply {
  scope =
    seen.map(((id, wording)) => json.object().put("id", id).put("wording_id", wording).finish())
  client.post(
    "/requirements/{number}/reviews",
    `{"verdict":"` + verdict + `","conditions":[` + scope.join(",") + "]}",
  )
}

pub fn numbered_texts(count: Int) -> List<Text> { List.filled_by(count, at => "Condition {at}") }

pub fn take_baseline(name: Str, client: TestClient = lead()) -> Reply {
  client.post("/baselines", json.object().put("name", name).finish())
}

// Requirement 1 has condition 1, which has wording 1 and is covered by HIL-204.
pub fn with_fuel(scene: fn()) {
  with_server(() => {
    expect link(add_fuel(20), "HIL-204").status() == 200
    scene()
  })
}

// Requirement 1 has conditions 1 and 2, which HIL-204 and HIL-9 passed. Requirement 2 has condition
// 3, which is 2's twin and has no test. Baseline R1 records that.
pub fn with_baseline(scene: fn()) {
  with_server(() => {
    _ = post_requirement([wording_json(fuel, 20), wording_json(logged)])
    _ = add_requirement([logged])
    for (id, test) in [(1, "HIL-204"), (2, "HIL-9")] {
      wording = link(id, test).int_at("wording.id")
      expect send_result(id, test, wording, "passed", ran_at: "2024-01-09T09:00:00Z").status()
        == 201
    }

    expect take_baseline("R1").status() == 201
    scene()
  })
}

// Requirement 1 has conditions 1 to 3, and requirement 2 has 4, which is 2's twin. HIL-9 covers 3,
// and HIL-204 the others.
pub fn with_rigs(scene: fn()) {
  with_server(() => {
    _ = post_requirement([
      wording_json(fuel, 20),
      wording_json(logged),
      wording_json("A lamp is lit"),
    ])
    _ = add_requirement([logged])
    for id in 1..=4 {
      expect link(id, if id == 3 { "HIL-9" } else { "HIL-204" }).status() == 200
    }

    scene()
  })
}

pub fn statuses_of(ids: [Int]) -> List<Text> { ids.map(id => status_of(id)) }
