// A press on a request's screen may be stopped once, so that the person reads what has changed.
// What stops it depends on what's at stake:
// - A "yes", a "Share it" or words for Sunday share more, so `second_look` stops them for any
//   change that this screen didn't make. `calls.deciding_on` isn't enough for those, since it
//   forgets an old change, and takes whatever comes with a save for the person's own.
// - A reply is only stopped if its readers have changed, or the check on news has been lifted. It
//   uses `deciding_on`, with `reply_promise` to cover the changes that mustn't be missed.
// - Closing and deleting share nothing, so they make do with `deciding_on`, and can miss a change.
import calls { CallError, Seen }
import ../../share/consent { NewsRule }
import ../../src/access { Readers }
import ../../src/revisions { Version }

// ## A visitor's presses that share more

// The screen has one of these, and tells it of each change that it saves. Any other change counts
// as someone else's.
pub helper change_tracker(shown: Version) {
  var own_revisions = Set<Int>()

  // What the screen showed when it opened, or when any form's `second_look` last stopped a press.
  pub var read_revision = shown.revision

  pub fn mark_as_read() { @read_revision = shown.revision }

  pub fn add_own(made: Version?) {
    if made is some(version) { @own_revisions.add(version.revision) }
  }

  pub fn with_own_changes(revision: Int) -> Version {
    Version { id: shown.id, revision: past_own_changes(revision, @own_revisions) }
  }
}

// Each form has one of these, so that a second look for one lets nothing through on another.
pub helper second_look(changes: change_tracker) {
  // This starts from what has been read, and not from what's shown, so that a form that appears
  // late doesn't pass over the change that brought it.
  var cleared_revision = changes.read_revision

  pub fn decide(save: fn(Seen<Version>) -> Version? fails CallError) {
    // allow(unchecked-edit): this is the version that the visitor knows, and not the one drawn.
    seen = Seen.of(changes.with_own_changes(@cleared_revision))
    made = await save(seen) catch refusal {
      if refusal.code == "changed_elsewhere" {
        changes.mark_as_read()
        @cleared_revision = changes.read_revision
      }

      fail refusal
    }

    changes.add_own(made)
  }
}

// The revision that's reached from `start` before anyone else's change.
fn past_own_changes(start: Int, own: Set<Int>) -> Int {
  claim result >= start and not own.has(result + 1)
  claim every passed in start + 1..=result { own.has(passed) }

  var reached = start
  while own.has(reached + 1) { reached += 1 }
  reached
}

// ## Replies

// What a reply's author was promised while they typed. That stands, whatever the request says
// since, until the reply is sent or a refusal has told them otherwise.
pub helper reply_promise(readers_now: Readers, rule_now: NewsRule) {
  var has_private_words = false
  var has_words_to_check = false

  pub live readers = if @has_private_words { Readers.writer_and_visitors } else { readers_now }
  pub live news_rule = if @has_words_to_check { NewsRule.check_first } else { rule_now }

  pub fn note_typing() {
    if readers_now is :writer_and_visitors { @has_private_words = true }
    if rule_now is :check_first { @has_words_to_check = true }
  }

  // The refusal for a lifted check also says who can now read it, so one stop does for both.
  pub fn note_refusal(refusal: CallError) {
    is_check_lifted = refusal.code == "check_lifted"
    if is_check_lifted { @has_words_to_check = false }
    if (is_check_lifted or refusal.code == "changed_elsewhere") and readers_now is :every_member {
      @has_private_words = false
    }
  }

  pub fn note_sent() {
    @has_private_words = false
    @has_words_to_check = false
  }
}
