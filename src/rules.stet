// What every change to the saved data must keep to. `State.rules` runs each of these on the data as
// it was before the change and as it is after. A row is none before it's added and once it's gone.
// That list, this file and state.tests have the same subjects in the same order.
import server/private_rows { Private }
import server/saved_state { Tx }
import ../share/first_names { has_a_letter_and_no_filler }
import ../share/words { trim_any_space }
import ./desk
import ./roles { Role }
import ./state { Detail, News, Request, State, Story, Visit }
import ./sundays

// ## The names on accounts

pub fn only_staff_name_others(before: State, after: State, tx: Tx) -> Bool {
  after.names.all_changes(before.names, (member_id, _, _) => member_id == tx.user_id)
    or tx.role >= Role.visitor.rank()
}

// Whoever could change their name could write under another's. A visitor may still correct or
// withdraw an invitation that hasn't been accepted.
pub fn only_stewards_rename_accounts(before: State, after: State, tx: Tx) -> Bool {
  after.names.all_changes(before.names, (member_id, old_name, new_name) => {
    if old_name is none or tx.role >= Role.steward.rank() { return true }
    member = tx.members.get(member_id)
    roles.is_visitor(tx.role)
      and if new_name is none { member is none } else { member?.invited == true }
  })
}

// ## Consent

// Anyone else can only cause a "yes" to be set aside, so that the person is asked again.
pub fn only_visitors_record_consent(before: State, after: State, tx: Tx) -> Bool {
  after.requests.all_changes(before.requests, (_, old_request, new_request) => {
    request = new_request else return true
    was = old_request?.consent else :not_asked
    is_set_aside = was.is_shared() and request.consent is :not_asked
    roles.is_visitor(tx.role) or request.consent == was or is_set_aside
  })
}

// So that nothing else that a visitor does can record an answer in passing.
pub fn answers_are_noted(before: State, after: State, tx: Tx) -> Bool {
  after.requests.all_changes(before.requests, (id, old_request, new_request) => {
    request = new_request else return true
    if request.consent is :not_asked or request.consent == old_request?.consent { return true }
    (request.consent is :nothing or is_current(request, tx))
      and new_note(before, after, id)?.answer == request.consent
  })
}

// Deleting the request would wipe the answer, and the person might then be asked all over again.
pub fn only_visitors_erase_a_nothing(before: State, after: State, tx: Tx) -> Bool {
  after.requests.all_changes(before.requests, (_, old_request, new_request) => {
    old_request?.consent != :nothing
      or new_request?.consent == :nothing
      or roles.is_visitor(tx.role)
  })
}

// Under another name it would be that person's answer, and nothing would say who had given it.
pub fn only_visitors_move_a_nothing(before: State, after: State, tx: Tx) -> Bool {
  after.stories.all_changes(before.stories, (id, old_row, new_row) => {
    if before.requests.get(id)?.consent != :nothing or roles.is_visitor(tx.role) { return true }
    (some(old_story), some(new_story)) = (old_row, new_row) else return true
    (some(was), some(story)) = (opened(id, old_story), opened(id, new_story)) else return false
    has_the_same_name(was, story)
  })
}

pub fn new_words_are_not_shared(before: State, after: State) -> Bool {
  after.stories.all_changes(before.stories, (id, _, _) => {
    request = after.requests.get(id) else return true
    not request.consent.is_shared()
  })
}

// Nobody is taken off the board and asked again about words that read as they did.
pub fn consent_is_not_lost(before: State, after: State, tx: Tx) -> Bool {
  after.requests.all_changes(before.requests, (id, old_request, new_request) => {
    (some(previous), some(request)) = (old_request, new_request) else return true
    if previous.consent is :not_asked or request.consent is not :not_asked { return true }
    not is_current(previous, tx) or not reads_the_same(before, after, id)
  })
}

fn reads_the_same(before: State, after: State, id: Str) -> Bool {
  (some(old_row), some(new_row)) = (before.stories.get(id), after.stories.get(id)) else return true
  (some(was), some(story)) = (opened(id, old_row), opened(id, new_row)) else return true
  has_the_same_name(was, story) and trim_any_space(was.text) == trim_any_space(story.text)
}

fn has_the_same_name(was: Story, story: Story) -> Bool {
  trim_any_space(was.first_name) == trim_any_space(story.first_name)
    and trim_any_space(was.surname) == trim_any_space(story.surname)
}

// ## Posting, changing and deleting a request

pub fn requests_are_signed(before: State, after: State, tx: Tx) -> Bool {
  after.requests.all_changes(before.requests, (_, old_request, new_request) => {
    request = new_request else return true
    previous =
      old_request else return request.writer_id == tx.user_id and request.posted_at == tx.now
    request.writer_id == previous.writer_id and request.posted_at == previous.posted_at
  })
}

// One that an earlier release saved may stay, so that the rest of its request can be changed.
pub fn first_names_are_names(before: State, after: State) -> Bool {
  after.stories.all_changes(before.stories, (id, old_row, new_row) => {
    story = opened(id, new_row else return true) else return true
    has_a_letter_and_no_filler(story.first_name)
      or (old_row is some(row)
        and opened(id, row) is some(was)
        and trim_any_space(was.first_name) == trim_any_space(story.first_name))
  })
}

// All that another member can do to a request's own row is bring news of it or remove that, which
// may leave an old closing to stand.
pub fn only_its_keepers_change_a_request(before: State, after: State, tx: Tx) -> Bool {
  after.stories.all_changes(before.stories, (id, _, _) => is_keeper(before, after, id, tx))
    and after.contacts.all_changes(before.contacts, (id, _, _) => is_keeper(before, after, id, tx))
    and after.requests.all_changes(before.requests, (_, old_request, new_request) => {
      previous = old_request else return true
      if looks_after(previous, tx) { return true }
      request = new_request else return false
      is_closed_again = request.is_closed and has_lost_its_news(request)
      (request.is_closed == previous.is_closed or is_closed_again)
        and request.consent == previous.consent
    })
}

fn is_keeper(before: State, after: State, id: Str, tx: Tx) -> Bool {
  if before.requests.get(id) is some(request) { return looks_after(request, tx) }
  after.requests.get(id) is some(posted) and looks_after(posted, tx)
}

// The board and the desk pass over a request that has no story, so it would vanish from both.
pub fn stories_are_kept(before: State, after: State) -> Bool {
  after.stories.all_changes(before.stories, (id, _, _) => has_its_story(after, id))
    and after.requests.all_changes(before.requests, (id, old_request, _) => {
      old_request is not none or has_its_story(after, id)
    })
}

fn has_its_story(db: State, id: Str) -> Bool {
  not db.requests.has(id) or (db.stories.get(id) is some(stored) and opened(id, stored) is not none)
}

pub fn deleting_leaves_nothing(before: State, after: State) -> Bool {
  after.requests.all_changes(before.requests, (id, _, new_request) => {
    if new_request is not none { return true }
    not after.stories.has(id)
      and not after.contacts.has(id)
      and not after.sunday_words.has(id)
      and after.replies.count_under(id) == 0
      and after.holds.count_under(id) == 0
      and after.visits.count_under(id) == 0
      and after.prayers.count_under(id) == 0
  })
}

// ## Replies and prayers

// A reply is never edited. It goes if its author or a visitor removes it, or with its request.
pub fn replies_are_signed(before: State, after: State, tx: Tx) -> Bool {
  after.replies.all_changes(before.replies, ((id, _), old_reply, new_reply) => {
    if old_reply is some(stored) {
      may_remove = opened(id, stored)?.author_id == tx.user_id or roles.is_visitor(tx.role)
      return new_reply is none and (may_remove or not after.requests.has(id))
    }

    reply = opened(id, new_reply else return true) else return false
    request = before.requests.get(id) else return false
    reply.author_id == tx.user_id
      and reply.at == tx.now
      and (is_open_to_all(request, tx) or looks_after(request, tx))
  })
}

pub fn prayers_are_signed(before: State, after: State, tx: Tx) -> Bool {
  after.prayers.all_changes(before.prayers, ((id, member_id), _, _) => {
    member_id == tx.user_id or not after.requests.has(id)
  })
}

// ## The four Sundays

// The Sundays are counted from the posting, whose date is fixed, or else from `latest_news`.
pub fn only_news_restarts(before: State, after: State) -> Bool {
  after.requests.all_changes(before.requests, (id, old_request, new_request) => {
    request = new_request else return true
    news = request.latest_news else return true
    if old_request is some(previous) and previous.latest_news == news { return true }
    stored = after.replies.get((id, news.number)) else return false
    opened(id, stored) is some(reply) and reply.kind is :news and reply.at == news.at
  })
}

pub fn news_restarts(before: State, after: State, tx: Tx) -> Bool {
  after.replies.all_changes(before.replies, ((id, number), _, new_reply) => {
    reply = opened(id, new_reply else return true) else return false
    if reply.kind is not :news { return true }
    (some(previous), some(request)) =
      (before.requests.get(id), after.requests.get(id)) else return false
    request.latest_news == News { number, at: tx.now }
      and not request.is_closed
      and (is_current(previous, tx) or not request.consent.is_shared())
  })
}

// Whatever the counting does, nobody is taken off the list early by accident or by a stranger.
pub fn nothing_drops_early(before: State, after: State, tx: Tx) -> Bool {
  after.requests.all_changes(before.requests, (id, old_request, new_request) => {
    (some(previous), some(request)) = (old_request, new_request) else return true
    if not is_current(previous, tx) or is_current(request, tx) or request.is_closed { return true }
    previous.latest_news is some(news) and not after.replies.has((id, news.number))
  })
}

// Removing news can end a request with no last week in which to call, or put its last Sunday long
// ago. The visitor still has to hear that it has gone.
pub fn nothing_slips_away(before: State, after: State, tx: Tx) -> Bool {
  after.requests.all_changes(before.requests, (_, old_request, new_request) => {
    (some(previous), some(request)) = (old_request, new_request) else return true
    not is_current_or_just_dropped(previous, tx)
      or is_current_or_just_dropped(request, tx)
      or request.is_closed
  })
}

fn is_current_or_just_dropped(request: Request, tx: Tx) -> Bool {
  is_current(request, tx) or desk.has_just_dropped(request, sundays.day_of(tx.now))
}

// ## Closing and coming back

pub fn only_news_reopens(before: State, after: State) -> Bool {
  after.requests.all_changes(before.requests, (id, old_request, new_request) => {
    (some(previous), some(request)) = (old_request, new_request) else return true
    if request.is_closed or not previous.is_closed { return true }
    request.latest_news is some(news) and not before.replies.has((id, news.number))
  })
}

// Replies are numbered in order, so the news since a closing is that from `reopened_by` on.
pub fn closings_stand(before: State, after: State) -> Bool {
  after.requests.all_changes(before.requests, (_, old_request, new_request) => {
    request = new_request else return true
    previous = old_request else return request.reopened_by is none
    if previous.is_closed and not request.is_closed {
      return request.latest_news is some(news) and request.reopened_by == news.number
    }

    has_new_news = request.latest_news is some(latest) and latest.number > previous.revision
    request.reopened_by == previous.reopened_by
      and (has_new_news or not is_open_without_news(request) or is_open_without_news(previous))
  })
}

fn is_open_without_news(request: Request) -> Bool {
  not request.is_closed and has_lost_its_news(request)
}

// However a request comes back, it isn't on the strength of a "yes" that may be months old.
pub fn old_consent_is_not_revived(before: State, after: State, tx: Tx) -> Bool {
  after.requests.all_changes(before.requests, (_, old_request, new_request) => {
    (some(previous), some(request)) = (old_request, new_request) else return true
    is_current(previous, tx) or not is_current(request, tx) or not request.consent.is_shared()
  })
}

// ## Checking news first

// So the check outlasts a rewording, a closing and any other answer.
pub fn only_visitors_set_the_check(before: State, after: State, tx: Tx) -> Bool {
  after.requests.all_changes(before.requests, (id, old_request, new_request) => {
    request = new_request else return true
    if request.news_rule == (old_request?.news_rule else :straight_up) { return true }
    roles.is_visitor(tx.role)
      and is_open_to_all(request, tx)
      and new_note(before, after, id) is some(note)
      and note.answer == :full_story
      and note.detail == :news_rule(request.news_rule)
  })
}

// A hold also goes with its reply, so that it's never counted once that has gone.
pub fn checked_news_waits(before: State, after: State) -> Bool {
  after.replies.all_changes(before.replies, (key, _, new_reply) => {
    stored = new_reply else return not after.holds.has(key)
    is_checked = before.requests.get(key.0)?.news_rule == :check_first
    if is_checked and opened(key.0, stored)?.kind == :news {
      after.holds.get(key) == :waiting
    } else {
      after.holds.get(key) == before.holds.get(key)
    }
  })
}

// While its news is there, a hold is only lifted by a "Share it" for that very piece.
pub fn only_visitors_decide_on_news(before: State, after: State, tx: Tx) -> Bool {
  after.holds.all_changes(before.holds, (key, _, new_hold) => {
    (id, number) = key
    stored = after.replies.get(key) else return new_hold is none
    if not before.replies.has(key) { return true }
    request = before.requests.get(id) else return false
    some(:decision(decision)) = new_note(before, after, id)?.detail else return false
    roles.is_visitor(tx.role)
      and opened(id, stored)?.kind == :news
      and decision.news.number == number
      and match decision.verdict {
        :share => new_hold is none and is_open_to_all(request, tx)
        :keep_private => new_hold == :kept_private
      }
  })
}

// ## Words for Sunday

// Anyone else can only cause them to go, along with the full story.
pub fn only_visitors_record_words(before: State, after: State, tx: Tx) -> Bool {
  after.sunday_words.all_changes(before.sunday_words, (id, _, new_words) => {
    request = after.requests.get(id) else return new_words is none
    if request.consent is not :full_story { return new_words is none }
    roles.is_visitor(tx.role)
      and is_open_to_all(request, tx)
      and new_note(before, after, id)?.detail
        == if new_words is none { Detail.no_words } else { Detail.new_words }
  })
}

pub fn words_go_with_their_consent(before: State, after: State) -> Bool {
  after.requests.all_changes(before.requests, (id, _, _) => {
    not has_stray_words(after, id) or has_stray_words(before, id)
  })
}

fn has_stray_words(db: State, id: Str) -> Bool {
  db.sunday_words.has(id) and db.requests.get(id)?.consent != :full_story
}

// ## The visitors' notes

pub fn notes_are_kept(before: State, after: State, tx: Tx) -> Bool {
  after.visits.all_changes(before.visits, ((id, _), old_visit, new_visit) => {
    if old_visit is not none { return not after.requests.has(id) }
    visit = opened(id, new_visit else return true) else return false
    roles.is_visitor(tx.role) and visit.visitor_id == tx.user_id and visit.at == tx.now
  })
}

// ## Revisions

// A "yes" is refused unless the revision is the one that the visitor saw, so it mustn't stand
// still.
pub fn changes_raise_the_revision(before: State, after: State) -> Bool {
  after.requests.all_changes(before.requests, (id, _, _) => is_revised(before, after, id))
    and after.stories.all_changes(before.stories, (id, _, _) => is_revised(before, after, id))
    and after.sunday_words.all_changes(
      before.sunday_words,
      (id, _, _) => is_revised(before, after, id),
    )
    and after.holds.all_changes(before.holds, ((id, _), _, _) => is_revised(before, after, id))
    and after.replies.all_changes(before.replies, ((id, number), old_reply, _) => {
      is_revised(before, after, id)
        and (old_reply is not none or number > (before.requests.get(id)?.revision else 0))
    })
}

fn is_revised(before: State, after: State, id: Str) -> Bool {
  (some(previous), some(request)) =
    (before.requests.get(id), after.requests.get(id)) else return true
  request.revision > previous.revision
}

// ## Helpers for several subjects

fn looks_after(request: Request, tx: Tx) -> Bool {
  request.writer_id == tx.user_id or roles.is_visitor(tx.role)
}

fn is_current(request: Request, tx: Tx) -> Bool { request.is_current(sundays.day_of(tx.now)) }

fn is_open_to_all(request: Request, tx: Tx) -> Bool {
  request.consent is :full_story and is_current(request, tx)
}

// Whether it has been reopened, and all the news from then on has gone.
fn has_lost_its_news(request: Request) -> Bool {
  first = request.reopened_by else return false
  latest = request.latest_news else return true
  latest.number < first
}

// The line that this change adds to a request's notes.
fn new_note(before: State, after: State, id: Str) -> Visit? {
  key = (Text(id), before.visits.count_under(id))
  if before.visits.has(key) { return none }
  opened(id, try after.visits.get(key))
}

// Returns none if the row has been saved under another request than its own.
pub fn opened<T: Copy + Owned>(request_id: Str, stored: Private<T>) -> T? {
  stored.read(private_rows.read_as(request_id))
}
