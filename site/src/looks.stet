// Holds a "yes", a "Share it" or words for Sunday for a second look, if the request has changed in
// any way that this screen didn't change it. `calls.deciding_on` won't do, since it forgets an old
// change, and takes whatever comes with a save for the person's own.
import calls { CallError, Seen }
import ../../src/revisions { Version }

// A request's screen has one of these. A change that it isn't told of counts as someone else's.
pub helper watching(shown: Version) {
  var own = Set<Int>()  // the revisions that this screen's saves have made
  var read_at = shown.revision

  // Where a form starts from, so that one that appears late doesn't pass over an unread change.
  pub live last_look = @read_at

  pub fn add_own(made: Version?) {
    if made is some(version) { @own.add(version.revision) }
  }

  pub fn known_since(look: Int) -> Version {
    Version { id: shown.id, revision: past_own_changes(look, @own) }
  }

  pub fn look_again() -> Int {
    @read_at = shown.revision
    @read_at
  }
}

// Each form has one of these, so that a second look for one lets nothing through on another.
pub helper second_look(watch: watching) {
  var look = watch.last_look

  pub fn decide(save: fn(Seen<Version>) -> Version? fails CallError) {
    // allow(unchecked-edit): this is the version that the visitor knows, and not the one drawn.
    seen = Seen.of(watch.known_since(@look))
    made = await save(seen) catch refusal {
      if refusal.code == "changed_elsewhere" { @look = watch.look_again() }
      fail refusal
    }

    watch.add_own(made)
  }
}

// The revision that's reached from `look` before anyone else's change.
fn past_own_changes(look: Int, own: Set<Int>) -> Int {
  claim result >= look and not own.has(result + 1)
  claim every passed in look + 1..=result { own.has(passed) }

  var reached = look
  while own.has(reached + 1) { reached += 1 }
  reached
}
