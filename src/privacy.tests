// Each of these plays a scene twice, changing only a secret. It then has outsiders try every query
// and mutation, including any that's added later, and fails if they're sent anything different.
import server/scenarios { Reply, TestClient, anonymous }
import server/two_worlds
import ../share/words { Details }
import ./account { signed_in }
import ./chapel { about, agreed, ann_bo_and_vi, record }
import ./main { play }
import ./requests

with scenarios

test "a member or a steward can't tell that a request is waiting for consent" {
  set_time_limit(5m)
  two_worlds.run(play, worlds => {
    (ann, bo, vi) = ann_bo_and_vi()
    _ = agreed(ann, vi, "Una", :full_story)
    _ = worlds.secretly(
      owner: ann,
      outsiders: [bo, signed_in("steward"), anonymous()],
      () => ann.post_call(Server.requests.post(about("Tom"))),
    )
  })
}

test "a member can't tell that someone has asked for nothing to be shared" {
  set_time_limit(5m)
  two_worlds.run(play, worlds => {
    (ann, bo, vi) = ann_bo_and_vi()
    _ = worlds.secretly(owner: ann, outsiders: [bo], () => {
      posted = ann.post_call(Server.requests.post(about("Tom")))
      record(vi, ann.send(Server.requests.mine())[0].id, :nothing)
      posted
    })
  })
}

test "under first-name consent, a member can't tell the surname, the story or who wrote it" {
  set_time_limit(5m)
  two_worlds.run(play, worlds => {
    (ann, bo, vi) = ann_bo_and_vi()
    another_tom = Details { ..about("Tom", "Has lost his job."), surname: "Rees" }
    _ = worlds.secretly_either(
      owner: vi,
      outsiders: [bo, signed_in("steward")],
      () => post_by_name_only(ann, vi, about("Tom")),
      () => post_by_name_only(vi, vi, another_tom),
    )
  })
}

fn post_by_name_only(writer: TestClient, visitor: TestClient, details: Details) -> Reply {
  posted = writer.post_call(Server.requests.post(details))
  record(visitor, writer.send(Server.requests.mine())[0].id, :first_name)
  posted
}
