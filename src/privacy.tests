// Each of these plays a scene twice, changing only a secret. It then has outsiders try every query
// and mutation, including any that's added later, and fails if they're sent anything different.
import calls { ExportCall, Seen }
import server/scenarios { Reply, TestClient, anonymous }
import server/two_worlds
import ../share/consent { Consent }
import ../share/words { Details, ReplyKind }
import ./account { signed_in }
import ./chapel { about, agreed, ann_bo_and_vi, record, skip_days }
import ./main { play }
import ./people { invited }
import ./requests
import ./replies
import ./visiting

with scenarios

test "a member or a steward can't tell that a request is waiting for consent" {
  set_time_limit(5m)
  two_worlds.run(play, worlds => {
    (ann, bo, vi) = ann_bo_and_vi()
    _ = agreed(ann, vi, "Una", :full_story)
    outsiders = [bo, signed_in("steward"), anonymous()]
    posted = worlds.secretly(
      owner: ann,
      outsiders: outsiders,
      () => ann.post_call(Server.requests.post(about("Tom"))),
    )

    tom = Server.requests.post(about("Tom")).result_in(posted.body) else panic("it was posted")
    for outsider in outsiders { _ = outsider.post_call(replying(tom, :news)) }
  })
}

test "a member can't tell that someone has asked for nothing to be shared" {
  set_time_limit(5m)
  two_worlds.run(play, worlds => {
    (ann, bo, vi) = ann_bo_and_vi()
    _ = worlds.secretly(owner: ann, outsiders: [bo], () => {
      posted = ann.post_call(Server.requests.post(about("Tom")))
      record(vi, ann.send(Server.requests.mine())[0].id, :nothing)
      posted
    })
  })
}

test "under first-name consent, a member can't tell the surname, the story or who wrote it" {
  set_time_limit(5m)
  two_worlds.run(play, worlds => {
    (ann, bo, vi) = ann_bo_and_vi()
    another_tom = Details { ..about("Tom", "Has lost his job."), surname: "Rees" }
    _ = worlds.secretly_either(
      owner: vi,
      outsiders: [bo, signed_in("steward")],
      () => post_by_name_only(ann, vi, about("Tom")),
      () => post_by_name_only(vi, vi, another_tom),
    )
  })
}

test "under first-name consent, a member can't tell that there has been news" {
  set_time_limit(5m)
  days = each(0, 8, 27)
  two_worlds.run(play, worlds => {
    (ann, bo, vi) = ann_bo_and_vi()
    (tom, _) = (agreed(ann, vi, "Tom", :first_name), agreed(ann, vi, "Una", :first_name))
    skip_days_and_save(days)
    _ = worlds.secretly(owner: ann, outsiders: [bo], () => ann.post_call(replying(tom, :news)))
  })
}

test "nor can they tell that its four Sundays have been restarted" {
  set_time_limit(5m)
  two_worlds.run(play, worlds => {
    (ann, bo, vi) = ann_bo_and_vi()
    (tom, _) = (agreed(ann, vi, "Tom", :first_name), agreed(ann, vi, "Una", :first_name))
    skip_days(8)
    _ = worlds.secretly_either(
      owner: ann,
      outsiders: [bo],
      () => ann.post_call(replying(tom, :news)),
      () => ann.post_call(replying(tom, :encouragement)),
    )
  })
}

test "not even its writer can tell that a visitor has made a note on a request" {
  set_time_limit(5m)
  two_worlds.run(play, worlds => {
    (ann, bo, vi) = ann_bo_and_vi()
    tom = agreed(ann, vi, "Tom", :full_story)
    noting = Server.visiting.add_note(tom, "He's frightened.")
    _ = worlds.secretly(owner: vi, outsiders: [ann, bo], () => vi.post_call(noting))
  })
}

// The store keeps each mutation's idempotency key for a day, and a sign-in uses the simulation's
// random numbers differently when none is left. So if the secret were the day's only mutation, a
// new session's cookie would differ between the worlds, whatever the secret was.
fn skip_days_and_save(days: Int) {
  skip_days(days)
  _ = invited("newcomer")
}

fn replying(id: Str, kind: ReplyKind) -> ExportCall<()> {
  Server.replies.add(id, Seen.of(Consent.first_name), kind, "He's home.")
}

fn post_by_name_only(writer: TestClient, visitor: TestClient, details: Details) -> Reply {
  posted = writer.post_call(Server.requests.post(details))
  record(visitor, writer.send(Server.requests.mine())[0].id, :first_name)
  posted
}
