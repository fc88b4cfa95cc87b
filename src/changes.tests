import json
import keys
import server/scenarios
import ./helpers {
  add_engineer, add_requirement, fuel, ints_in, lead, link, merge_pair, numbered_texts, reword,
  run_test, send_result, split_into, take_baseline, test_keys, with_baseline, with_fuel,
  with_server, wording_of,
}

with scenarios
with Keys, keys.KeyChecks = test_keys()

// Each item on one page, as in "5 was [2, 3]: moved folded".
fn changed(query: Str = "", since: Str = "R1") -> List<Text> {
  page = json.parse(lead().get("/baselines/{since}/changes?{query}").body)
  page.at("items").items().map(item => {
    was = item.at("was").items().map(source => source.at("id").int())
    changes = item.at("changes").items().map(change => change.text())
    "{item.at("condition").at("id").int()} was {was}: {changes.join(" ")}"
  })
}

test "a new baseline has no changes, and a wrong name or change is refused" {
  with_baseline(() => {
    expect add_engineer("ann").get("/baselines/R1/changes").body == `{"items":[]}`
    expect lead().get("/baselines/R1/changes?change=renamed").status() == 400
    expect lead().get("/baselines/R9/changes").status() == 404
    expect lead().get("/baselines/R1/changes?to=R9").status() == 404
  })
}

test "a failure since the baseline is a regression" {
  with_baseline(() => {
    _ = send_result(1, "HIL-204", wording_of(1), "failed", ran_at: "2024-01-09T10:00:00Z")
    expect changed() == ["1 was [1]: status_changed regressed"]

    reply = lead().get("/baselines/R1/changes")
    expect reply.json_at("items.0.condition") == lead().get("/conditions/1").body
    expect reply.json_at("items.0.was.0")
      == lead().get("/baselines/R1/conditions").json_at("items.0")
  })
}

test "a rewording is found through a split" {
  with_baseline(() => {
    _ = split_into(1, [[1], [2]])
    expect changed() == ["4 was [1]: moved", "5 was [2]: moved"]
    _ = reword(4, fuel, 25)
    expect changed() == ["4 was [1]: moved reworded status_changed regressed", "5 was [2]: moved"]
    run_test(4, "HIL-204", "passed")
    expect changed() == ["4 was [1]: moved reworded", "5 was [2]: moved"]

    expect changed("change=reworded") == ["4 was [1]: moved reworded"]
    reply = lead().get("/baselines/R1/changes?change=reworded")
    expect json.parse(reply.json_at("items.0.was.0.wording.limit")).at("max").float() == 20.0
    expect changed("change=regressed").is_empty()
  })
}

test "twins that are merged are folded" {
  with_baseline(() => {
    _ = merge_pair(1, 2)
    expect changed() == ["4 was [1]: moved", "5 was [2, 3]: moved folded status_changed"]
    expect lead().get("/baselines/R1/changes").text_at("items.1.condition.status") == "passing"
  })
}

test "a condition that's reworded into another's twin, and folded, is still reworded" {
  with_baseline(() => {
    _ = (reword(3, fuel, 20), merge_pair(1, 2))
    expect changed() == ["4 was [1, 3]: moved folded reworded status_changed", "5 was [2]: moved"]
  })
}

test "only the two points are compared, and not titles or result ids" {
  with_baseline(() => {
    run_test(1, "HIL-204", "passed")
    expect changed().is_empty()

    _ = (reword(1, fuel, 15), reword(1, fuel, 20))
    run_test(2, "HIL-7", "passed")
    _ = lead().delete("/conditions/2/tests/HIL-9")
    expect lead().put("/requirements/2/title", `{"title":"Logging"}`).status() == 200
    _ = lead().post("/requirements/2/conditions", `{"text":"The log is kept"}`)
    _ = link(4, "HIL-8")
    expect changed() == [
      "1 was [1]: status_changed regressed",
      "2 was [2]: test_added test_dropped",
      "4 was []: added",
    ]
  })
}

test "two baselines are compared as they were, from the earlier to the later" {
  with_baseline(() => {
    _ = (split_into(1, [[1], [2]]), take_baseline("R2"), merge_pair(3, 4))
    expect changed("to=R2") == ["4 was [1]: moved", "5 was [2]: moved"]
    expect not lead().get("/baselines/R1/changes?to=R2").contains("became")
    expect changed() == ["6 was [1]: moved", "7 was [2]: moved"]
    expect changed(since: "R2") == ["6 was [4]: moved", "7 was [5]: moved"]
    expect changed("to=R2", since: "R2").is_empty()
    expect lead().get("/baselines/R2/changes?to=R1").status() == 400

    all = lead().get("/baselines")
    expect [0, 1].map(at => all.text_at("items.{at}.name")) == ["R2", "R1"]
  })
}

test "an empty or misspelled `to` compares with the present" {
  with_fuel(() => {
    _ = (take_baseline("R1"), reword(1, fuel, 15), take_baseline("R2"), reword(1, fuel, 20))
    expect changed("to=R2") == ["1 was [1]: reworded"]
    for query in ["to=", "To=R2"] {
      reply = lead().get("/baselines/R1/changes?{query}")
      expect reply.status() == 200 and reply.body == `{"items":[]}`
    }
  })
}

test "everything is added since an empty baseline" {
  with_server(() => {
    _ = (take_baseline("R1"), take_baseline("R2"))
    expect changed().is_empty()
    (number, ids) = add_requirement(["a", "b"])
    _ = split_into(number, ids.map(id => [id]))
    expect changed() == ["3 was []: added", "4 was []: added"] and changed("to=R2").is_empty()
  })
}

test "a change is still listed if it's split while the lead is between pages" {
  with_baseline(() => {
    _ = (reword(1, fuel, 25), lead().delete("/conditions/2/tests/HIL-9"), link(3, "HIL-7"))
    next = lead().get("/baselines/R1/changes?change=regressed&limit=1").text_at("next")
    _ = split_into(1, [[2], [1]])
    expect changed("change=regressed&after={next}") == [
      "4 was [2]: moved test_dropped status_changed regressed",
      "5 was [1]: moved reworded status_changed regressed",
    ]
  })
}

test "changes are found in every batch, on pages of any size" {
  with_server(() => {
    for _ in 0..batch_size * 2 / 200 + 1 { _ = add_requirement(numbered_texts(200)) }
    _ = take_baseline("R1")
    ids = [1, batch_size, batch_size + 1, batch_size * 2 + 1]
    for id in ids { _ = link(id, "HIL-1") }

    for limit in 1..=5 {
      var pages = List<List<Int>>(), after = ""
      loop {
        page = lead().get("/baselines/R1/changes?limit={limit}&after={after}")
        pages.push(ints_in(page, "items", "condition.id"))
        after = json.parse(page.body).at("next").opt_text() else break
      }

      expect pages == ids[..].chunks(limit).map(chunk => copy chunk)
    }

    expect lead().get("/baselines/R1/changes?after=x").status() == 400
  })
}
