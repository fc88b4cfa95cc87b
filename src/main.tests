// Runs generated steps on the server and on the plain model in model/, and compares all that a user
// can see.
import random
import server/scenarios
import ./helpers { test_keys, with_distinct_ids }
import ./model/baseline_checks { Baseline, add_baseline, compare_baselines }
import ./model/present_checks { compare }
import ./model/items { Limit, Mark, Stated, Words }
import ./model/steps { Action, Rig, Run, Sighting, Step, outcome, starting_model }

with scenarios
with Keys, keys.KeyChecks = test_keys()

type Steps = List<Step> where it.size <= 14

test "the server agrees with a plain model" (steps: Steps) {
  set_time_limit(5m)
  with_distinct_ids(() => {
    var model = starting_model(), taken = List<Baseline>()
    for at, step in steps {
      if at % 5 == 0 { add_baseline(model, edit taken) }
      _ = model.take_step(step)
      compare(model, step)
    }

    _ = compare_baselines(model, taken)
  })
}

// It often stays with the last step's condition and test, so that their states build up.
fn step_after(last: Step, actions: [Action], run: Run, edit rng: random.Rng) -> Step {
  stays = rng.chance(0.6)
  Step {
    action: actions[rng.below(actions.size)],
    pick: if stays { last.pick } else { rng.below(12) },
    other: rng.below(12),
    rig: if stays { last.rig } else { Rig.all[rng.below(2)] },
    stated: Stated { words: Words.all[rng.below(3)], limit: Limit.all[rng.below(3)] },
    is_lead: rng.chance(0.5),
    run,
  }
}

fn fixed_run(edit rng: random.Rng) -> Run { [Run.undated, :nine, :ten, :eleven][rng.below(4)] }

// Takes each step that `next` gives, on a new server, and compares everything after each.
fn walk(length: Int, takes_baselines: Bool, next: fn(Step) -> Step) -> Set<Sighting> {
  var met = Set<Sighting>()
  with_distinct_ids(() => {
    var model = starting_model(), taken = List<Baseline>()
    var step = Step { action: :pass, pick: 0 }
    for at in 0..length {
      if takes_baselines and at % 20 == 0 { add_baseline(model, edit taken) }
      step = next(step)
      reply = model.take_step(step)
      met.add(:answer(step.action, outcome(reply), step.is_lead))
      if reply.contains("overtaken_by") { met.add(:answer(step.action, "overtaken", step.is_lead)) }
      compare(model, step)
      if takes_baselines and at % 10 == 9 {
        for name in compare_baselines(model, taken) { met.add(:change(name)) }
      }
    }

    met.add_all(model.met)
  })

  met
}

// The generated lists are short, and may never reach a state that takes a dozen steps.
test "long walks agree with the model, and meet every answer as both kinds of user" {
  set_time_limit(5m)
  actions = Action.all.filter(it => it is not :send_past | :send_report)  // These have their own.
  var met = Set<Sighting>()
  for seed in 0..4 {
    var rng = random.new(seed), timing = random.new(seed + 100)
    met.add_all(walk(100, takes_baselines: true, last => {
      step_after(last, actions, fixed_run(edit timing), edit rng)
    }))
  }

  for answer in ["201", "not_linked", "wording_changed"] {
    expect met.has(:answer_for_retired_id(answer))
  }

  for name in [
    "added",
    "moved",
    "folded",
    "reworded",
    "test_added",
    "test_dropped",
    "status_changed",
    "regressed",
  ] {
    expect met.has(:change(name))
  }

  expect met.has(:answer(:unlink, "has_failed", is_lead: false))
  for is_lead in [false, true] {
    for action in actions.filter(it => it is not :write_to_retired) {
      expect met.has(:answer(action, "200", is_lead)) or met.has(:answer(action, "201", is_lead))
    }

    for (action, refusal) in [
      (Action.unlink, "not_linked"),
      (:pass, "overtaken"),
      (:flunk, "overtaken"),
      (:send_unchecked, "not_linked"),
      (:send_unchecked, "wording_changed"),
      (:reword, "duplicate_condition"),
      (:add_condition, "duplicate_condition"),
      (:split, "empty_part"),
      (:merge, "400"),
      (:write_to_retired, "retired"),
    ] {
      expect met.has(:answer(action, refusal, is_lead))
    }
  }
}

const marks_of_results = [Mark.stale, :passing, :stale_failure, :failing]

test "walks with late reports agree with the model, and meet each kind of result, held and overtaken" {
  set_time_limit(5m)
  actions = [
    Action.send_report,
    :send_report,
    :send_report,
    :pass,
    :link,
    :unlink,
    :reword,
    :change_limit,
    :add_condition,
    :add_requirement,
    :split,
    :merge,
  ]

  var met = Set<Sighting>()
  for seed in 0..3 {
    var rng = random.new(seed)
    met.add_all(walk(60, takes_baselines: false, last => {
      step_after(last, actions, fixed_run(edit rng), edit rng)
    }))
  }

  for mark in marks_of_results {
    for is_held in [false, true] { expect met.has(:result_in_report(mark, is_held)) }
  }
}

test "walks with late single results agree with the model, and meet each kind, held and overtaken" {
  set_time_limit(5m)
  actions = [
    Action.pass,
    :pass,
    :flunk,
    :flunk,
    :send_past,
    :send_past,
    :send_past,
    :reword,
    :change_limit,
    :change_limit,
    :add_requirement,
    :split,
    :merge,
  ]

  var met = Set<Sighting>()
  for seed in 0..5 {
    var rng = random.new(seed)
    met.add_all(
      walk(60, takes_baselines: false, last => step_after(last, actions, :recent, edit rng))
    )
  }

  for mark in marks_of_results {
    for is_held in [false, true] { expect met.has(:single_result(mark, is_held)) }
  }

  for has_failed in [false, true] {
    for is_for_retired_id in [false, true] {
      expect met.has(:earlier_wording(has_failed, is_for_retired_id))
    }
  }
}
