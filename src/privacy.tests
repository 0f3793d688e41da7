// Each of these plays a scene twice, changing only a secret. It then has outsiders try every query
// and mutation, including any that's added later, and fails if they're sent anything different.
import calls { Edit, ExportCall, Seen }
import server/scenarios { Reply, TestClient, anonymous }
import server/two_worlds
import ../share/consent { Consent, Verdict }
import ../share/words { Details, ReplyKind }
import ./access { Readers }
import ./account { signed_in }
import ./chapel {
  about, agreed, ann_bo_and_vi, checked, deciding, post, record, reply, set_words, setting_words,
  skip_days, thread,
}
import ./main { play }
import ./managing
import ./namesakes
import ./people { invited }
import ./prayers
import ./replies
import ./requests
import ./revisions { Version }
import ./visiting

with scenarios

test "a member or a steward can't tell that a request is waiting for consent" {
  set_time_limit(5m)
  two_worlds.run(play, worlds => {
    (ann, bo, vi) = ann_bo_and_vi()
    _ = agreed(ann, vi, "Una", :full_story)
    outsiders = [bo, signed_in("steward"), anonymous()]
    posted = worlds.secretly(
      owner: ann,
      outsiders: outsiders,
      () => ann.post_call(Server.requests.post(about("Tom"))),
    )

    tom = Server.requests.post(about("Tom")).result_in(posted.body) else panic("it was posted")
    for outsider in outsiders { _ = outsider.post_call(replying(tom, :news)) }
  })
}

test "a member can't tell that someone has asked for nothing to be shared" {
  set_time_limit(5m)
  two_worlds.run(play, worlds => {
    (ann, bo, vi) = ann_bo_and_vi()
    _ = worlds.secretly(owner: ann, outsiders: [bo], () => {
      posted = ann.post_call(Server.requests.post(about("Tom")))
      record(vi, ann.send(Server.requests.mine())[0].id, :nothing)
      posted
    })
  })
}

test "under first-name consent, a member can't tell the surname, the story or who wrote it" {
  set_time_limit(5m)
  two_worlds.run(play, worlds => {
    (ann, bo, vi) = ann_bo_and_vi()
    another_tom = Details { ..about("Tom", "Has lost his job."), surname: "Rees" }
    _ = worlds.secretly_either(
      owner: vi,
      outsiders: [bo, signed_in("steward")],
      () => post_by_name_only(ann, vi, about("Tom")),
      () => post_by_name_only(vi, vi, another_tom),
    )
  })
}

test "under first-name consent, a member can't tell that there has been news" {
  set_time_limit(5m)
  days = each(0, 8, 27)
  two_worlds.run(play, worlds => {
    (ann, bo, vi) = ann_bo_and_vi()
    (tom, _) = (agreed(ann, vi, "Tom", :first_name), agreed(ann, vi, "Una", :first_name))
    skip_days_and_save(days)
    _ = worlds.secretly(owner: ann, outsiders: [bo], () => ann.post_call(replying(tom, :news)))
  })
}

test "under first-name consent, a member can't tell that the four Sundays have been restarted" {
  set_time_limit(5m)
  two_worlds.run(play, worlds => {
    (ann, bo, vi) = ann_bo_and_vi()
    (tom, _) = (agreed(ann, vi, "Tom", :first_name), agreed(ann, vi, "Una", :first_name))
    skip_days(8)
    _ = worlds.secretly_either(
      owner: ann,
      outsiders: [bo],
      () => ann.post_call(replying(tom, :news)),
      () => ann.post_call(replying(tom, :encouragement)),
    )
  })
}

test "not even its writer can tell that a visitor has made a note on a request" {
  set_time_limit(5m)
  two_worlds.run(play, worlds => {
    (ann, bo, vi) = ann_bo_and_vi()
    tom = agreed(ann, vi, "Tom", :full_story)
    noting = Server.visiting.add_note(tom, "He's frightened.")
    _ = worlds.secretly(owner: vi, outsiders: [ann, bo], () => vi.post_call(noting))
  })
}

test "under first-name consent, a member can't tell when it was posted" {
  set_time_limit(5m)
  two_worlds.run(play, worlds => {
    (ann, bo, vi) = ann_bo_and_vi()
    _ = agreed(ann, vi, "Una", :first_name)
    _ = worlds.secretly_either(
      owner: ann,
      outsiders: [bo],
      () => post_during_a_fortnight(ann, vi, on_day: 1),
      () => post_during_a_fortnight(ann, vi, on_day: 13),
    )
  })
}

fn post_during_a_fortnight(writer: TestClient, visitor: TestClient, on_day: Int) -> Reply {
  skip_days(on_day)
  posted = post_by_name_only(writer, visitor, about("Tom"))
  skip_days(14 - on_day)
  posted
}

// ## Contact details

test "under full-story consent, a member or a steward can't tell how to reach the person" {
  set_time_limit(5m)
  two_worlds.run(play, worlds => {
    (ann, bo, vi) = ann_bo_and_vi()
    outsiders = [bo, signed_in("steward")]
    _ = worlds.secretly_either(
      owner: ann,
      outsiders: outsiders,
      () => ann.post_call(Server.requests.post(about("Tom"))),
      () => ann.post_call(Server.requests.post(Details { ..about("Tom"), contact: "" })),
    )

    tom = copy ann.send(Server.requests.mine())[0].id
    record(vi, tom, :full_story)
    for outsider in outsiders {
      reply(outsider, tom, :encouragement, "Get well soon.")
      _ = outsider.post_call(Server.managing.change(tom, Edit.of(about("Tom"), about("Tom"))))
    }
  })
}

test "under full-story consent, a member can't tell that the contact details have changed" {
  set_time_limit(5m)
  two_worlds.run(play, worlds => {
    (ann, bo, vi) = ann_bo_and_vi()
    tom = agreed(ann, vi, "Tom", :full_story)
    moved = Details { ..about("Tom"), contact: "Ring Ward 4." }
    changing = Server.managing.change(tom, Edit.of(about("Tom"), moved))
    _ = worlds.secretly(owner: ann, outsiders: [bo], () => ann.post_call(changing))
    reply(bo, tom, :encouragement, "Get well soon.")
  })
}

// ## Requests that have left the board

// Bo knows this request's id, and has rows of his own under it.
fn known_to_bo(ann: TestClient, bo: TestClient, vi: TestClient, answer: Consent) -> Text {
  tom = agreed(ann, vi, "Tom", :full_story)
  reply(bo, tom, :news, "He's on the ward.")
  bo.send(Server.prayers.set_prayed(tom, true))
  set_words(vi, tom, "Recovering at home.")
  record(vi, tom, answer)
  tom
}

// The test makes up writes of its own, but these need several inputs to agree.
fn try_to_reach(outsider: TestClient, version: Version) {
  id = version.id
  _ = outsider.post_call(
    Server.replies.add(id, Seen.of(Readers.every_member), :straight_up, :news, "Hello")
  )
  for number in 0..=version.revision {
    for verdict in Verdict.all { _ = outsider.post_call(deciding(version, number, verdict)) }
    _ = outsider.post_call(Server.replies.remove(id, number))
  }

  _ = outsider.post_call(setting_words(version, "Hello"))
  _ = outsider.post_call(Server.managing.close(Seen.of(version)))
  _ = outsider.post_call(Server.managing.delete(Seen.of(version)))
  _ = outsider.post_call(Server.namesakes.of_request(id))
  look_up_tom(outsider)
}

test "a member can't tell a request that has dropped off from one that was deleted" {
  set_time_limit(5m)
  answer: Consent = each(:full_story, :first_name)
  two_worlds.run(play, worlds => {
    (ann, bo, vi) = ann_bo_and_vi()
    version = thread(ann, known_to_bo(ann, bo, vi, answer)).version
    skip_days_and_save(28)
    deleting = Server.managing.delete(Seen.of(version))
    _ = worlds.secretly(owner: ann, outsiders: [bo], () => ann.post_call(deleting))
    try_to_reach(bo, version)
  })
}

test "a member can't tell a closed, reworded or withdrawn request from one that was deleted" {
  set_time_limit(5m)
  way = each("closed", "reworded", "withdrawn")
  two_worlds.run(play, worlds => {
    (ann, bo, vi) = ann_bo_and_vi()
    version = thread(ann, known_to_bo(ann, bo, vi, :full_story)).version
    seen = Seen.of(version)
    rewording = Edit.of(about("Tom"), about("Tom", "Has cancer."))
    _ = worlds.secretly_either(
      owner: ann,
      outsiders: [bo],
      () => match way {
        "closed" => ann.post_call(Server.managing.close(seen))
        "reworded" => ann.post_call(Server.managing.change(version.id, rewording))
        else => vi.post_call(Server.visiting.record_consent(seen, :nothing, ""))
      },
      () => ann.post_call(Server.managing.delete(seen)),
    )

    try_to_reach(bo, version)
  })
}

test "a member can't tell that news has brought a request back, until the person agrees again" {
  set_time_limit(5m)
  two_worlds.run(play, worlds => {
    (ann, bo, vi) = ann_bo_and_vi()
    version = thread(ann, known_to_bo(ann, bo, vi, :first_name)).version
    skip_days_and_save(28)
    news = replying(version.id, :news)
    _ = worlds.secretly(owner: ann, outsiders: [bo], () => ann.post_call(news))
    try_to_reach(bo, version)
  })
}

// ## News that's waiting or private

// Both worlds have one change, on the day of the posting, since anyone may notice a change or new
// Sundays.
test "another member or a steward can't tell waiting news from any other change" {
  set_time_limit(5m)
  two_worlds.run(play, worlds => {
    ((ann, bo, vi), cy) = (ann_bo_and_vi(), invited("cy"))
    tom = checked(ann, vi)
    seen = Seen.of(thread(vi, tom).version)
    _ = worlds.secretly_either(
      owner: bo,
      outsiders: [copy cy, signed_in("steward")],
      () => bo.post_call(replying_to_all(tom, "I hear it has spread.")),
      () => vi.post_call(
        Server.visiting.record_consent(seen, :full_story, "", news_rule: :check_first)
      ),
    )

    record(vi, tom, :full_story, news_rule: :straight_up)
    try_to_reach(cy, thread(vi, tom).version)
  })
}

test "another member can't tell private news from waiting news, or who wrote it" {
  set_time_limit(5m)
  two_worlds.run(play, worlds => {
    ((ann, bo, vi), cy) = (ann_bo_and_vi(), invited("cy"))
    tom = checked(ann, vi)
    reply(cy, tom, :news, "He's on the ward.")
    _ = vi.send(deciding(thread(vi, tom).version, 2, :share))
    _ = worlds.secretly_either(
      owner: ann,
      outsiders: [copy cy],
      () => {
        _ = bo.send(replying_to_all(tom, "I hear it has spread."))
        vi.post_call(deciding(thread(vi, tom).version, 4, :keep_private))
      },
      () => {
        _ = ann.send(replying_to_all(tom, "He's home."))
        ann.post_call(replying_to_all(tom, "He's walking."))
      },
    )

    try_to_reach(cy, thread(vi, tom).version)
  })
}

// ## Prayers

test "not even the writer or a visitor can tell who it was that prayed" {
  set_time_limit(5m)
  two_worlds.run(play, worlds => {
    ((ann, bo, vi), cy) = (ann_bo_and_vi(), invited("cy"))
    praying = Server.prayers.set_prayed(agreed(ann, vi, "Tom", :full_story), true)
    _ = worlds.secretly_either(
      owner: bo,
      outsiders: [ann, vi, signed_in("steward")],
      () => bo.post_call(praying),
      () => cy.post_call(praying),
    )
  })
}

test "under first-name consent, a member can't tell that anyone else has prayed" {
  set_time_limit(5m)
  two_worlds.run(play, worlds => {
    (ann, bo, vi) = ann_bo_and_vi()
    praying = Server.prayers.set_prayed(agreed(ann, vi, "Tom", :first_name), true)
    _ = worlds.secretly(owner: ann, outsiders: [bo], () => ann.post_call(praying))
  })
}

// ## The hint about a name

fn look_up_tom(outsider: TestClient) {
  for surname in ["Pugh", "Rees", ""] {
    _ = outsider.send(Server.namesakes.of_name("Tom", surname))
  }
}

// Bo has enough requests of his own for Tom that another would be counted, if not listed.
fn post_and_look_up_tom(bo: TestClient) {
  for _ in 0..6 {
    look_up_tom(bo)
    _ = bo.send(Server.namesakes.of_request(post(bo, "Tom")))
  }
}

test "the hint doesn't tell a member that a request is waiting, or that someone has said no" {
  set_time_limit(5m)
  is_refused = each(false, true)
  two_worlds.run(play, worlds => {
    (ann, bo, vi) = ann_bo_and_vi()
    _ = worlds.secretly(owner: ann, outsiders: [bo], () => {
      posted = ann.post_call(Server.requests.post(about("Tom")))
      if is_refused { record(vi, ann.send(Server.requests.mine())[0].id, :nothing) }
      posted
    })

    post_and_look_up_tom(bo)
  })
}

test "a member can't use the hint to try surnames against a first name on the board" {
  set_time_limit(5m)
  two_worlds.run(play, worlds => {
    (ann, bo, vi) = ann_bo_and_vi()
    _ = worlds.secretly_either(
      owner: ann,
      outsiders: [bo],
      () => post_by_name_only(ann, vi, about("Tom")),
      () => post_by_name_only(ann, vi, Details { ..about("Tom"), surname: "Rees" }),
    )

    post_and_look_up_tom(bo)
  })
}

// ## Helpers

// The store keeps each mutation's idempotency key for a day, and a sign-in uses the simulation's
// random numbers differently when none is left. So if the secret were the day's only mutation, a
// new session's cookie would differ between the worlds, whatever the secret was.
fn skip_days_and_save(days: Int) {
  skip_days(days)
  _ = invited("newcomer")
}

fn replying(id: Str, kind: ReplyKind) -> ExportCall<Version> {
  Server.replies.add(id, Seen.of(Readers.writer_and_visitors), :straight_up, kind, "He's home.")
}

fn replying_to_all(id: Str, text: Str) -> ExportCall<Version> {
  Server.replies.add(id, Seen.of(Readers.every_member), :straight_up, :news, text)
}

fn post_by_name_only(writer: TestClient, visitor: TestClient, details: Details) -> Reply {
  posted = writer.post_call(Server.requests.post(details))
  record(visitor, writer.send(Server.requests.mine())[0].id, :first_name)
  posted
}
