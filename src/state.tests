// These tests break each rule in rules.stet on purpose. The mutations never do, so nothing else
// would notice if a rule were weakened or removed.
import ./rows { Candidate, Details, Wording }

// Ann and Bo are on the panel of a paper with one question, which only Ann has estimated.
fn sample_state(stage: Stage) -> State {
  var db = State {}
  db.papers.insert("paper", paper_at(stage))
  add_question(edit db, "q1")
  for judge_id in ["ann", "bo"] { db.seats.insert(("paper", judge_id), Seat {}) }
  estimate(edit db, "ann", 40)
  db
}

fn paper_at(stage: Stage, chair_id: Str = "chair") -> Paper {
  Paper {
    chair_id,
    details: Details { title: "Biology", profile: "" },
    stage,
    since: Moment.epoch(),
  }
}

fn add_question(edit db: State, id: Str) {
  question = SavedQuestion { position: 0, wording: Wording { text: "Why?", points: 2 } }
  db.questions.put(("paper", id), Private("paper", question))
}

fn estimate(edit db: State, judge_id: Str, count: Int, question_id: Str = "q1") {
  db.estimates.put(("paper", question_id, judge_id), Private(judge_id, Estimate { count }))
}

fn revise(edit db: State, judge_id: Str, count: Int) {
  db.revisions.put(("paper", "q1", judge_id), Private(judge_id, Estimate { count }))
}

fn is_allowed(before: State, user_id: Str, role: Int = 0, make_edit: fn(edit State)) -> Bool {
  var after = copy before, tx = saved_state.fake_tx(user_id, Moment.epoch(), role)
  make_edit(edit after)
  saved_state.run_rules(before, after, edit tx)
  tx.broken_rule is none
}

// The stages at which the rules let this user make this edit.
fn stages_allowing(user_id: Str, make_edit: fn(edit State)) -> List<Stage> {
  Stage.all.filter(stage => is_allowed(sample_state(stage), user_id, make_edit))
}

test "only a chair can set someone else's name" {
  expect is_allowed(State {}, "ann", db => db.names.put("ann", "Ann"))
  expect not is_allowed(State {}, "bo", db => db.names.put("ann", "Ann"))
  expect is_allowed(State {}, "bo", Role.chair.rank(), db => db.names.put("ann", "Ann"))
}

test "only its chair changes a paper" {
  expect stages_allowing("ann", db => db.papers.remove("paper")) == []
  expect stages_allowing("ann", db => db.papers.put("paper", paper_at(:draft, "ann"))) == []
  expect stages_allowing("ann", db => db.papers.put("another", paper_at(:draft))) == []
}

fn hand_over(edit db: State, chair_id: Str, is_remembered: Bool = true) {
  if is_remembered and db.papers.get("paper")?.stage != :draft {
    db.past_chairs.put(("paper", "chair"), ())
  }

  _ = db.papers.update("paper", paper => { paper.chair_id = chair_id })
}

test "a paper is handed over as it is, never to its judge" {
  expect stages_allowing("chair", db => hand_over(edit db, "eve")) == Stage.all
  expect stages_allowing(each("eve", "ann"), db => hand_over(edit db, "eve")) == []
  expect stages_allowing("chair", db => hand_over(edit db, "bo")) == []
  expect stages_allowing("chair", db => {
    hand_over(edit db, "eve")
    db.seats.put(("paper", "eve"), Seat {})
  }) == []

  expect stages_allowing("chair", db => {
    hand_over(edit db, "eve")
    db.papers.put("paper", paper_at(:finished, "eve"))
  }) == [:finished]

  later = Paper { ..paper_at(:finished, "eve"), since: Moment.epoch() + 1h }
  expect stages_allowing("chair", db => {
    hand_over(edit db, "eve")
    db.papers.put("paper", later)
  }) == []
}

test "whoever hands over an opened paper is remembered" {
  expect stages_allowing("chair", db => hand_over(edit db, "eve", is_remembered: false)) == [:draft]
}

test "a past chair really was one, and stays one" {
  expect stages_allowing("chair", db => db.past_chairs.put(("paper", "cy"), ())) == []
  expect stages_allowing("chair", db => db.past_chairs.put(("another", "chair"), ())) == []
  expect not stages_allowing("chair", db => db.past_chairs.put(("paper", "chair"), ())).has(:draft)

  var handed_back = sample_state(:first_round)
  handed_back.past_chairs.put(("paper", "chair"), ())
  expect not is_allowed(handed_back, "chair", db => db.past_chairs.remove(("paper", "chair")))
}

test "a past chair never joins the panel" {
  var handed = sample_state(:first_round)
  hand_over(edit handed, "eve")
  expect is_allowed(handed, "eve", db => db.seats.put(("paper", "cy"), Seat {}))
  expect not is_allowed(handed, "eve", db => db.seats.put(("paper", "chair"), Seat {}))
}

test "a paper only moves forward" {
  expect stages_allowing("chair", db => db.papers.remove("paper")) == [:draft]
  expect stages_allowing("chair", db => db.papers.put("another", paper_at(:finished))) == []
  expect stages_before(:draft) == []
  expect stages_before(:first_round) == [:draft]
  expect stages_before(:second_round) == [:first_round]
  expect stages_before(:finished) == [:second_round]
  expect stages_before(:withdrawn) == [:first_round]
}

fn stages_before(next: Stage) -> List<Stage> {
  stages_allowing("chair", db => db.papers.put("paper", paper_at(next))).filter(it => it != next)
}

test "a paper's details are fixed once round one opens" {
  details = each(
    Details { title: "Botany", profile: "" },
    Details { title: "Biology", profile: "Knows it all." },
  )

  stage = Stage.all[each(0..Stage.all.size)]
  edited = Paper { ..paper_at(stage), details }
  allowed: List<Stage> = if stage is :draft | :first_round { [:draft] } else { [] }
  expect stages_allowing("chair", db => db.papers.put("paper", edited)) == allowed
}

test "round one opens with a question and a judge" {
  var draft = sample_state(:draft)
  if each(true, false) { draft.questions.clear() } else { draft.seats.clear() }
  expect not is_allowed(draft, "chair", db => db.papers.put("paper", paper_at(:first_round)))
}

test "only the chair changes questions, in a draft" {
  expect stages_allowing("chair", db => add_question(edit db, "q2")) == [:draft]
  expect stages_allowing("chair", db => db.questions.remove(("paper", "q1"))) == [:draft]
  expect stages_allowing("ann", db => add_question(edit db, "q2")) == []
}

test "only the chair chooses the panel, until round one closes" {
  early: List<Stage> = [:draft, :first_round]
  expect stages_allowing("chair", db => db.seats.put(("paper", "cy"), Seat {})) == early
  expect stages_allowing("chair", db => db.seats.remove(("paper", "bo"))) == early
  user_id = each("ann", "cy")
  expect stages_allowing(user_id, db => db.seats.put(("paper", "cy"), Seat {})) == []
}

test "nobody puts themselves on a panel" {
  expect stages_allowing("chair", db => db.seats.put(("paper", "chair"), Seat {})) == []
}

test "a judge who has an estimate stays on the panel" {
  expect stages_allowing("chair", db => db.seats.remove(("paper", "ann"))) == []
  expect stages_allowing("chair", db => {
    db.seats.clear()
    db.papers.remove("paper")
  }) == [:draft]
}

test "nobody says for a judge that they're done" {
  user_id = each("chair", "bo")
  expect stages_allowing(user_id, db => db.seats.put(("paper", "ann"), Seat { is_done: true }))
    == []
}

test "only its judge gives an estimate, in round one" {
  expect stages_allowing("ann", db => estimate(edit db, "ann", 50)) == [:first_round]
  expect stages_allowing("ann", db => estimate(edit db, "ann", 50, "no such question")) == []
  expect stages_allowing("cy", db => estimate(edit db, "cy", 50)) == []
  user_id = each("chair", "bo")
  expect stages_allowing(user_id, db => estimate(edit db, "ann", 50)) == []
  expect stages_allowing(user_id, db => db.estimates.remove(("paper", "q1", "ann"))) == []
}

test "only its judge revises one, once, in round two" {
  expect stages_allowing("ann", db => revise(edit db, "ann", 50)) == [:second_round]
  expect stages_allowing(each("chair", "bo"), db => revise(edit db, "ann", 50)) == []
  expect stages_allowing("bo", db => revise(edit db, "bo", 50)) == []

  var revised = sample_state(:second_round)
  revise(edit revised, "ann", 50)
  expect not is_allowed(revised, "ann", db => revise(edit db, "ann", 60))
  expect not is_allowed(revised, "ann", db => db.revisions.remove(("paper", "q1", "ann")))
}

test "round one leaves no question without an estimate" {
  var open = sample_state(:first_round)
  add_question(edit open, "q2")
  expect not is_allowed(open, "chair", db => db.papers.put("paper", paper_at(:second_round)))
}

fn enter_scores(edit db: State, owner: Str = "paper") {
  saved = ScoreList { candidates: [Candidate { name: "K1", score: 1 }], entered: Moment.epoch() }
  db.score_lists.put("paper", Private(owner, Frozen.of(saved)))
}

test "only the chair enters scores, once a paper opens" {
  expect stages_allowing("chair", db => enter_scores(edit db))
    == [:first_round, :second_round, :finished]
  expect stages_allowing("ann", db => enter_scores(edit db)) == []
  expect stages_allowing("chair", db => {
    hand_over(edit db, "eve")
    enter_scores(edit db)
  }) == []

  var scored = sample_state(:finished)
  enter_scores(edit scored)
  expect is_allowed(scored, "chair", db => db.score_lists.remove("paper"))
  expect not is_allowed(scored, "ann", db => db.score_lists.remove("paper"))
}

test "withdrawing a paper deletes its scores" {
  var scored = sample_state(:first_round)
  enter_scores(edit scored)
  expect not is_allowed(scored, "chair", db => db.papers.put("paper", paper_at(:withdrawn)))
}

test "a private row has the owner that its key names" {
  key: EstimateKey = ("paper", "q1", "ann")
  bos = Private("bo", Estimate { count: 50 })
  expect stages_allowing("ann", db => db.estimates.put(key, bos)) == []
  expect stages_allowing("ann", db => db.revisions.put(key, bos)) == []

  stray =
    Private("another", SavedQuestion { position: 0, wording: Wording { text: "Why?", points: 2 } })
  expect stages_allowing("chair", db => db.questions.put(("paper", "q2"), stray)) == []
  expect stages_allowing("chair", db => enter_scores(edit db, "another")) == []
}
