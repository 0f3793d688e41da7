import calls { Edit }
import server/access_test { Customer }
import server/scenarios { anonymous }
import server/two_worlds
import ../share/consent { Verdict }
import ./account { signed_in }
import ./chapel
import ./main { play }
import ./managing
import ./people { account_id, invited }
import ./prayers

// This fails if a user can see or change what's another's, or use what's only for staff. It finds
// each export by itself, so it covers any that's added later. The `:shared` ones are for everyone.
test "each route keeps users apart" with scenarios {
  set_time_limit(5m)
  access_test.run(play, set_up_users, [
    :shared("/_calls/account/join"),
    :shared("/_calls/reset/*"),
    :shared("/_calls/board/*"),  // privacy.tests covers what this mustn't show.
  ])
}

// The test above lets a `:shared` route send anything. This one plays a scene twice, changing only
// a secret, and fails if any route then sends an outsider something different. privacy.tests does
// the same for the secrets in a request.
test "only staff can tell what a member's email address is" with scenarios {
  set_time_limit(5m)
  two_worlds.run(play, worlds => {
    (steward, bo) = (signed_in("steward"), invited("bo"))
    _ = worlds.secretly_either(
      owner: steward,
      outsiders: [bo, anonymous()],
      () => steward.post_call(Server.people.invite("Ann", "ann@example.com", :member)),
      () => steward.post_call(Server.people.invite("Ann", "amy@example.com", :member)),
    )
  })
}

// This names what a visitor may use, so that any export that's added later has to refuse them.
const only_for_stewards = """
  /_calls/people/* except /_calls/people/list /_calls/people/invite /_calls/people/withdraw
  /_calls/people/set_disabled
  """

// This is called for each of two users, on one server. It makes the calls that the test can't make
// up for itself, since their inputs have to agree.
fn set_up_users(name: Str) -> Customer {
  (user, signed_out, steward) = (invited(name), invited("old-{name}"), signed_in("steward"))
  expect signed_out.post("/_calls/sign_out", "").status() == 204
  (visitor, leaver) = (invited("visitor-{name}", :visitor), invited("left-{name}", :visitor))
  leaver_id = account_id("left-{name}")
  id = chapel.post(user, name)
  chapel.record(visitor, id, :full_story, news_rule: :check_first)
  chapel.reply(user, id, :news, "News from {name}")
  news = chapel.thread(user, id).replies[0].number
  for verdict in Verdict.all { chapel.decide(visitor, id, news, verdict) }
  chapel.set_words(visitor, id, "Words for {name}")
  chapel.record(visitor, id, :nothing)
  user.send(Server.prayers.set_prayed(id, true))
  details = chapel.about(name)
  _ = user.send(Server.managing.change(id, Edit.of(details, details)))
  spare = chapel.post(user, name)
  chapel.close_request(user, spare)
  chapel.delete_request(user, spare)
  Customer {
    people: [user],
    staff: [copy steward, copy visitor],  // They may see every user's data.
    staff_only: ["/_calls/people/*", "/_calls/visiting/*", "/_calls/desk/*"],
    refused: [(signed_out, "/_calls/account/me"), (visitor, only_for_stewards)],
    leavers: [(leaver, steward.new_call(Server.people.set_disabled(leaver_id, true)))],
  }
}
