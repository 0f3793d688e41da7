// These tests break each rule in `State.rules` on purpose. The mutations never do, so nothing else
// would notice if a rule were weakened or removed.

const now = Moment.from_ms(1_000_000)

// Ann has asked for prayer for Tom.
fn sample_state() -> State {
  var sample = State {}
  sample.requests.insert("tom", Request { writer_id: "ann", posted_at: Moment.epoch() })
  sample.stories.insert("tom", Private("tom", Story {
    first_name: "Tom",
    surname: "",
    text: "Ill",
  }))

  sample
}

// Vi is the visitor, Stu is the steward, and the rest are members.
table role_of(user_id: Str) -> Role {
  "vi"  => :visitor
  "stu" => :steward
  else  => :member
}

// Returns whether the rules let `user_id` make this edit.
fn is_allowed(user_id: Str, make_edit: fn(edit State)) -> Bool {
  before = sample_state()
  var after = copy before, tx = saved_state.fake_tx(user_id, now, role_of(user_id).rank())
  make_edit(edit after)
  saved_state.run_rules(before, after, edit tx)
  tx.broken_rule is none
}

test "only a steward or a visitor can set someone else's name" {
  expect is_allowed(each("ann", "vi", "stu"), db => db.names.put("ann", "Ann"))
  expect not is_allowed("bo", db => db.names.put("ann", "Ann"))
}

test "a request keeps the name and the date that it was posted with" {
  anns = Request { writer_id: "ann", posted_at: now }
  expect is_allowed("ann", db => db.requests.put("new", anns))
  expect not is_allowed("bo", db => db.requests.put("new", anns))
  expect not is_allowed("ann", db => db.requests.put("new", Request {
    ..anns,
    posted_at: now + 1h,
  }))

  expect not is_allowed("ann", db => db.requests.put("tom", anns))
}

fn set_consent(edit db: State, answer: Consent) {
  _ = db.requests.update("tom", request => { request.consent = answer })
}

test "only a pastoral visitor records consent" {
  answer: Consent = each(:full_story, :first_name, :nothing)
  expect is_allowed("vi", db => set_consent(edit db, answer))
  expect not is_allowed(each("ann", "bo", "stu"), db => set_consent(edit db, answer))

  ready_made = Request { writer_id: "ann", posted_at: now, consent: answer }
  expect not is_allowed("ann", db => db.requests.put("new", ready_made))
}
