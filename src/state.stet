// What the server saves. Rows are held in memory, and each change is synced to a log on disk before
// the reply is sent. rules.stet has what every change must keep to.
import server/members
import server/private_rows { Private }
import server/saved_state
import server/store
import ../share/consent { Consent, Hold, NewsRule, Verdict }
import ../share/first_names { SavedFirstName }
import ../share/words {
  Contact, Note, ReplyKind, ReplyText, StoryText, SundayWords, Surname, trim_any_space,
}
import ./invariants
import ./roles { Role }
import ./rules
import ./sundays { Day }

// A form shows the message that follows each `where`.
pub type UserName = Text
  where not it.is_blank() and it.char_count() <= 100, "Enter a name of up to 100 characters."

// A request has none of its own words. Those are in the private tables.
pub data Request {
  writer_id: Text,
  posted_at: Moment,
  consent: Consent = :not_asked,
  latest_news: News? = none,
  is_closed: Bool = false,
  revision: Int = 0,         // This goes up with every change that could alter someone's decision.
  kept_until: Int? = none,   // the last day on which news that has been removed had it current
  reopened_by: Int? = none,  // the number of the news that last reopened it, which may have gone

  // This is chosen with each "Full story", and lasts until the next, whatever the consent.
  news_rule: NewsRule = :straight_up,
}

// Which of a request's replies is its latest news, whether or not it's shared, and when that came.
pub data News { number: Int, at: Moment }

// The day from which its four Sundays are counted.
pub fn Request.heard_on(self) -> Day { sundays.day_of(@latest_news?.at else @posted_at) }

pub fn Request.sundays_left(self, today: Day) -> Int {
  if @is_closed { 0 } else { sundays.left(@heard_on(), today) }
}

pub fn Request.is_current(self, today: Day) -> Bool { @sundays_left(today) > 0 }

// For one that has dropped off, the last day on which it was current.
pub fn Request.last_day(self) -> Int {
  last_sunday = sundays.last_sunday(@heard_on())
  max(last_sunday, @kept_until else last_sunday)
}

// Sets aside a "yes" that may no longer hold. A "nothing" stands, so that nobody is pestered.
pub fn Request.ask_again(edit self) {
  if @consent.is_shared() { @consent = :not_asked }
}

// All that the person concerned is asked about.
pub data Story { first_name: SavedFirstName, surname: Surname, text: StoryText }

// Spaces round the words aren't shown, so they aren't saved, and don't make a story different.
pub fn Story.new(details: words.Details) -> Story {
  Story {
    first_name: trim_any_space(details.first_name),
    surname: trim_any_space(details.surname),
    text: trim_any_space(details.story),
  }
}

// An earlier release may have saved spaces round the words.
pub fn Story.reads_as(self, other: Story) -> Bool {
  @has_name_of(other) and trim_any_space(@text) == trim_any_space(other.text)
}

pub fn Story.has_name_of(self, other: Story) -> Bool {
  @has_first_name_of(other) and trim_any_space(@surname) == trim_any_space(other.surname)
}

pub fn Story.has_first_name_of(self, other: Story) -> Bool {
  trim_any_space(@first_name) == trim_any_space(other.first_name)
}

pub fn Story.full_name(self) -> Text { Text("{@first_name.trim()} {@surname.trim()}".trim()) }

pub data Reply { author_id: Text, kind: ReplyKind, text: ReplyText, at: Moment }

// A line in the visitors' notes. It has an answer if that's when consent was recorded.
pub data Visit {
  visitor_id: Text,
  at: Moment,
  answer: Consent?,
  note: Note,
  detail: Detail? = none,
}

// What else a line in the notes records. It quotes nothing, since the notes are never rewritten,
// and words that have been removed mustn't linger here.
pub type Detail = news_rule(NewsRule) | decision(Decision) | new_words | no_words

pub data Decision { news: News, author_id: Text, verdict: Verdict }

// The owner of each private row is its request's id. Only access.stet can look inside one.
pub type State {
  // By user id. Show these to others, and not email addresses.
  pub names: store.Table<Text, UserName> = store.Table(),
  pub requests: store.Table<Text, Request> = store.Table(),
  pub stories: store.Table<Text, Private<Story>> = store.Table(),
  pub contacts: store.Table<Text, Private<Contact>> = store.Table(),
  pub sunday_words: store.Table<Text, Private<SundayWords>> = store.Table(),

  // By request and number. A reply's number is the revision that it brought the request to.
  pub replies: store.Table<(Text, Int), Private<Reply>> = store.Table(),

  // By the reply's key. Any reply that has no row here is shared along with its story.
  pub holds: store.Table<(Text, Int), Hold> = store.Table(),

  // By request and number, counting from 0.
  pub visits: store.Table<(Text, Int), Private<Visit>> = store.Table(),

  // By request and member: the Sunday that ends the week in which they last prayed.
  pub prayers: store.Table<(Text, Text), Int> = store.Table(),
}

pub State is store.Tables

pub const database = saved_state.Database<State>.new()

// Users sign in with an email address that they've shown is theirs. Their session is in a cookie.
pub const store_options: saved_state.Options = saved_state.Options {
  members: members.Options {
    token_transport: :cookie,
    names: :confirmed_emails,
    // Many members look in only now and then, and would forget a password in between.
    lifetime: 24h * 180,
    idle_timeout: 24h * 90,
    // So that a steward who leaves can be removed by another.
    top_role: Role.steward.rank(),
  },
}

pub State is saved_state.Stored {
  keeps_members = true
  keeps_jobs = true
  staff_role = Role.visitor.rank()  // The lowest rank for an export that takes `Staff`.

  // This runs after every change, whichever mutation, job or sign-up made it. If a rule is broken,
  // nothing is saved. `stet prove` shows that no change breaks one that has a `proved require`.
  fn rules(before: State, after: State, edit tx: saved_state.Tx) {
    // A new table won't compile until it's listed here, as a reminder to give it a rule.
    State {
      names: _,
      requests: _,
      stories: _,
      contacts: _,
      sunday_words: _,
      replies: _,
      holds: _,
      visits: _,
      prayers: _,
    } = after

    // ## The names on accounts

    tx.guard_rule(
      "only a steward or a visitor can set someone else's name",
      rules.only_staff_name_others(before, after, tx),
    )

    tx.guard_rule(
      "only a steward changes a name",
      rules.only_stewards_rename_accounts(before, after, tx),
    )

    // ## Consent

    only_visitors_record_consent = tx.keeps_rule(
      "only a pastoral visitor records consent",
      rules.only_visitors_record_consent(before, after, tx),
    )
    proved require only_visitors_record_consent

    answers_are_noted = tx.keeps_rule(
      "an answer goes in the notes, and a yes is only recorded for a request that's current",
      rules.answers_are_noted(before, after, tx),
    )
    proved require answers_are_noted

    only_visitors_erase_a_nothing = tx.keeps_rule(
      "only a pastoral visitor sets aside or erases a nothing",
      rules.only_visitors_erase_a_nothing(before, after, tx),
    )
    proved require only_visitors_erase_a_nothing

    only_visitors_move_a_nothing = tx.keeps_rule(
      "only a pastoral visitor changes whose a nothing is",
      rules.only_visitors_move_a_nothing(before, after, tx),
    )
    proved require only_visitors_move_a_nothing

    new_words_are_not_shared = tx.keeps_rule(
      "nobody's story is shared in words that they weren't asked about",
      rules.new_words_are_not_shared(before, after),
    )
    proved require new_words_are_not_shared

    consent_is_not_lost = tx.keeps_rule(
      "a yes is only set aside for new words, or once the request has left the board",
      rules.consent_is_not_lost(before, after, tx),
    )
    proved require consent_is_not_lost

    // ## Posting, changing and deleting a request

    requests_are_signed = tx.keeps_rule(
      "a request keeps the name and the date that it was posted with",
      rules.requests_are_signed(before, after, tx),
    )
    proved require requests_are_signed

    first_names_are_names = tx.keeps_rule(
      "a new first name has a letter, and no blank filler",
      rules.first_names_are_names(before, after),
    )
    proved require first_names_are_names

    only_its_keepers_change_a_request = tx.keeps_rule(
      "only its writer or a visitor changes, closes or deletes a request",
      rules.only_its_keepers_change_a_request(before, after, tx),
    )
    proved require only_its_keepers_change_a_request

    stories_are_kept =
      tx.keeps_rule("a request always has its story", rules.stories_are_kept(before, after))
    proved require stories_are_kept

    deleting_leaves_nothing = tx.keeps_rule(
      "a deleted request leaves nothing behind",
      rules.deleting_leaves_nothing(before, after),
    )
    proved require deleting_leaves_nothing

    // ## Replies and prayers

    replies_are_signed = tx.keeps_rule(
      "a reply is in its author's name, and on a story that they may read",
      rules.replies_are_signed(before, after, tx),
    )
    proved require replies_are_signed

    prayers_are_signed = tx.keeps_rule(
      "nobody prays in someone else's name",
      rules.prayers_are_signed(before, after, tx),
    )
    proved require prayers_are_signed

    // ## The four Sundays

    only_news_restarts =
      tx.keeps_rule("only news restarts the four Sundays", rules.only_news_restarts(before, after))
    proved require only_news_restarts

    news_restarts = tx.keeps_rule(
      "news restarts the four Sundays, and a request that it brings back is asked about again",
      rules.news_restarts(before, after, tx),
    )
    proved require news_restarts

    nothing_drops_early = tx.keeps_rule(
      "a request only drops off early if it's closed or deleted, or its latest news is removed",
      rules.nothing_drops_early(before, after, tx),
    )
    proved require nothing_drops_early

    nothing_slips_away = tx.keeps_rule(
      "however a request drops off, it's kept on the visitor's desk",
      rules.nothing_slips_away(before, after, tx),
    )
    proved require nothing_slips_away

    // ## Closing and coming back

    only_news_reopens =
      tx.keeps_rule("only new news reopens a request", rules.only_news_reopens(before, after))
    proved require only_news_reopens

    closings_stand = tx.keeps_rule(
      "a request that has been closed is open only while news since then is still there",
      rules.closings_stand(before, after),
    )
    proved require closings_stand

    old_consent_is_not_revived = tx.keeps_rule(
      "a request that has left the board isn't shared again without asking",
      rules.old_consent_is_not_revived(before, after, tx),
    )
    proved require old_consent_is_not_revived

    // ## Checking news first

    only_visitors_set_the_check = tx.keeps_rule(
      "only a pastoral visitor sets or lifts the check, with a full story that goes in the notes",
      rules.only_visitors_set_the_check(before, after, tx),
    )
    proved require only_visitors_set_the_check

    checked_news_waits = tx.keeps_rule(
      "news waits just if it's written under the check",
      rules.checked_news_waits(before, after),
    )
    proved require checked_news_waits

    only_visitors_decide_on_news = tx.keeps_rule(
      "only a pastoral visitor decides on news, a piece at a time, and that goes in the notes",
      rules.only_visitors_decide_on_news(before, after, tx),
    )
    proved require only_visitors_decide_on_news

    // ## Words for Sunday

    only_visitors_record_words = tx.keeps_rule(
      "only a pastoral visitor changes the words for Sunday, and that goes in the notes",
      rules.only_visitors_record_words(before, after, tx),
    )
    proved require only_visitors_record_words

    words_go_with_their_consent = tx.keeps_rule(
      "words for Sunday go with the full story that they were agreed under",
      rules.words_go_with_their_consent(before, after),
    )
    proved require words_go_with_their_consent

    // ## The visitors' notes

    notes_are_kept = tx.keeps_rule(
      "only a visitor adds to the notes, in their own name, and nobody rewrites them",
      rules.notes_are_kept(before, after, tx),
    )
    proved require notes_are_kept

    // ## Revisions

    changes_raise_the_revision = tx.keeps_rule(
      "a change to a request, its story or its replies raises its revision",
      rules.changes_raise_the_revision(before, after),
    )
    proved require changes_raise_the_revision
  }

  // These run after every change too, and a new release won't start on rows that break them.
  fn invariants(before: State, after: State, edit checks: saved_state.Checks) {
    checks.guard_rule(
      "the four Sundays are counted from the latest news that's still there",
      invariants.latest_news_is_right(before, after)
        and (before.requests.size() > 0 or invariants.all_latest_news_is_right(after)),
    )

    proved require if invariants.are_sound(before) and checks.have_passed() {
      invariants.are_sound(after)
    }
  }
}
