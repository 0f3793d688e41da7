// Proves that a secret makes no difference to what an outsider is told. Each proof asks a query,
// changes the secret, and asks again. Nothing calls this code. privacy.tests covers the rest.
import calls { CallError }
import error
import server/backend { Now, User }
import server/private_rows { Private }
import ../share/consent { Consent }
import ../share/words { Contact }
import ./access
import ./board { Board }
import ./desk { Desk }
import ./managing { Editable }
import ./namesakes { Namesakes }
import ./prayers
import ./requests { Thread }
import ./roles { visitor_rank }
import ./rules
import ./shown { ShownVisit, Summary }
import ./state { Request, State, Story, Visit }
import ./sundays
import ./visiting

// Every query that reads a request. Add a case for each new one.
pub type Query =
  | board
  | my_requests
  | my_prayers
  | thread(id: Text)
  | editable(id: Text)
  | notes(id: Text)
  | errands
  | errand_count
  | register
  | namesakes(first_name: Text, surname: Text)
  | other_requests(id: Text)

type Answer =
  | board(Board)
  | summaries(List<Summary>)
  | ids(List<Text>)
  | thread(Thread)
  | editable(Editable)
  | notes(List<ShownVisit>)
  | desk(Desk)
  | count(Int)
  | namesakes(Namesakes)
  | refused(CallError)
  | failed(error.Error)

fn answer(db: State, user: User, now: Now, query: Query) -> Answer {
  match query {
    :board => Answer.board(board.current(user, now, db))
    :my_requests => :summaries(requests.mine(user, now, db))
    :my_prayers => :ids(prayers.mine(user, now, db))
    :thread(id) => :thread(requests.thread(user, now, db, id))
    :editable(id) => :editable(managing.editable(user, now, db, id))
    :notes(id) => :notes(visiting.log(user, now, db, id))
    :errands => :desk(desk.errands(user, now, db))
    :errand_count => :count(desk.count(user, now, db))
    :register => :summaries(desk.register(user, now, db))
    :namesakes(first_name, surname) =>
      :namesakes(namesakes.of_name(user, now, db, first_name, surname))
    :other_requests(id) => :namesakes(namesakes.of_request(user, now, db, id))
  } catch failure {
    match failure {
      CallError(refusal) => :refused(refusal)
      error.Error(fault) => :failed(fault)
    }
  }
}

// This doesn't ask access.stet, or one slip there would change both.
fn is_outsider(user: User, request: Request) -> Bool {
  user.role != visitor_rank and user.id != request.writer_id
}

// Whatever the consent.
pub fn contact_details_are_hidden(
  edit db: State,
  user: User,
  now: Now,
  query: Query,
  id: Text,
  other: Contact,
) -> ProofOnly<Bool> fails nothing {
  claim result

  request = db.requests.get(id) else return proof_only(true)
  if not is_outsider(user, request) { return proof_only(true) }
  before = answer(db, user, now, query)
  db.contacts.put(id, Private(id, other))
  after = answer(db, user, now, query)
  proof_only(identical(before, after))
}

// Even from the request's writer.
pub fn notes_are_hidden(
  edit db: State,
  user: User,
  now: Now,
  query: Query,
  key: (Text, Int),
  other: Visit,
) -> ProofOnly<Bool> fails nothing {
  claim result

  if user.role == visitor_rank { return proof_only(true) }
  before = answer(db, user, now, query)
  db.visits.put(key, Private(key.0, other))
  after = answer(db, user, now, query)
  proof_only(identical(before, after))
}

fn is_shared_as(consent: Consent, request: Request, now: Moment) -> Bool {
  request.consent == consent and request.is_current(sundays.day_of(now))
}

// Unless the full story is shared, all of it is hidden but a first name that has been agreed to.
pub fn stories_are_hidden(
  edit db: State,
  user: User,
  now: Now,
  query: Query,
  id: Text,
  other: Story,
) -> ProofOnly<Bool> fails nothing {
  claim result

  // The prover can't follow two runs of these lists, so each has claims about what's in it instead.
  if query is :board | :my_requests { return proof_only(true) }

  // These have the next two proofs.
  if query is :namesakes(_, _) | :other_requests(_) { return proof_only(true) }

  request = db.requests.get(id) else return proof_only(true)
  if not is_outsider(user, request) or is_shared_as(:full_story, request, now) {
    return proof_only(true)
  }

  if is_shared_as(:first_name, request, now) {
    stored = db.stories.get(id) else return proof_only(true)
    if rules.opened(id, stored)?.first_name != other.first_name { return proof_only(true) }
  }

  before = answer(db, user, now, query)
  db.stories.put(id, Private(id, other))
  after = answer(db, user, now, query)
  proof_only(identical(before, after))
}

// The hint doesn't go by even an agreed first name, so no surname can be tried against one.
pub fn names_are_hidden_from_typing(
  edit db: State,
  user: User,
  now: Now,
  first_name: Text,
  surname: Text,
  id: Text,
  other: Story,
) -> ProofOnly<Bool> fails nothing {
  claim result

  request = db.requests.get(id) else return proof_only(true)
  if not is_outsider(user, request) or is_shared_as(:full_story, request, now) {
    return proof_only(true)
  }

  before = answer(db, user, now, :namesakes(first_name, surname))
  db.stories.put(id, Private(id, other))
  after = answer(db, user, now, :namesakes(first_name, surname))
  proof_only(identical(before, after))
}

// Nor by posting a request for it. One proof for both queries takes too long.
pub fn names_are_hidden_from_other_requests(
  edit db: State,
  user: User,
  now: Now,
  opened_id: Text,
  id: Text,
  other: Story,
) -> ProofOnly<Bool> fails nothing {
  claim result

  request = db.requests.get(id) else return proof_only(true)
  if not is_outsider(user, request) or is_shared_as(:full_story, request, now) {
    return proof_only(true)
  }

  before = answer(db, user, now, :other_requests(opened_id))
  spec opened = access.story(db, access.viewer(user, now), opened_id)
  db.stories.put(id, Private(id, other))

  // The name that's looked for is the same in both runs.
  prove identical(opened, access.story(db, access.viewer(user, now), opened_id))
  after = answer(db, user, now, :other_requests(opened_id))
  proof_only(identical(before, after))
}

// Asking for a hidden request by its id gets the same refusal as if it had never been posted.
pub fn requests_are_hidden(
  edit db: State,
  user: User,
  now: Now,
  query: Query,
  id: Text,
) -> ProofOnly<Bool> fails nothing {
  claim result

  if query != :thread(id)
      and query != :editable(id)
      and query != :notes(id)
      and query != :other_requests(id) {
    return proof_only(true)
  }

  request = db.requests.get(id) else return proof_only(true)
  if not is_outsider(user, request)
      or is_shared_as(:full_story, request, now)
      or is_shared_as(:first_name, request, now) {
    return proof_only(true)
  }

  before = answer(db, user, now, query)
  db.requests.remove(id)
  after = answer(db, user, now, query)
  proof_only(identical(before, after))
}
