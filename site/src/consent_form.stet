// Where a visitor records what the person said.
import calls { Seen }
import page
import widgets/toasts
import ../../share/consent { Consent, NewsRule }
import ../../share/words { Note }
import ../../src/requests { Thread }
import ../../src/shown { Summary }
import ../../src/visiting
import ./layout { Field }

pub view ConsentForm(thread: Thread) {
  // A reload or Back forgets what a tick was for. With this in the form's key, the tick isn't put
  // back, and the note is quoted.
  var opening = page.uuid()

  // `deciding_on` can forget a change after ten minutes. So once the words or the check are
  // different, a tick is sent with its own version, until a refusal has prompted a second look.
  var ticked_for: Thread? = none
  live decision = calls.deciding_on(
    if @ticked_for is some(heard) and not reads_alike(heard.request, thread.request) {
      heard.version
    } else {
      thread.version
    }
  )

  var is_full_story_ticked = false
  live name = thread.request.first_name
  live is_current = thread.request.standing.is_current()
  live is_first_time = thread.request.consent is :not_asked

  fn record(answer: Consent, note: Note, news_rule: NewsRule?) {
    seen = if answer.takes_back(news_rule, thread.request.consent) {
      // allow(unchecked-edit): stopping this answer would leave a withdrawn story on the board.
      Seen.of(thread.version)
    } else {
      @decision.seen
    }

    await Server.visiting.record_consent(seen, answer, note, news_rule: news_rule) catch refusal {
      if refusal.code == "changed_elsewhere" { @ticked_for = thread }
      fail refusal
    }

    @ticked_for = none
    @is_full_story_ticked = false
  }

  <form
    class="card"
    key={(thread.request.id, @opening)}
    on.submit={
      await record(form)
      form.reset()
      toasts.show("Their answer has been recorded.", kind: :success)
    }
  >
    <fieldset
      name="answer"
      class="choices"
      on.change={if @ticked_for is none { @ticked_for = thread }}
    >
      <legend>
        if @is_first_time { "What did {@name} say?" } else { "Has {@name} had a change of mind?" }
      </legend>
      if @is_current {
        <Choice answer={:full_story} on.tick={@is_full_story_ticked = true}>
          "Members see the name, story and replies. The story and latest news are read on Sunday."
        </Choice>
        if @is_full_story_ticked { <NewsChoices name={@name}/> }
        <Choice answer={:first_name} on.tick={@is_full_story_ticked = false}>
          "Members see and hear “{@name}”, and no more."
        </Choice>
      }
      <Choice answer={:nothing} on.tick={@is_full_story_ticked = false}>
        "It stays off the board and off Sunday's list."
      </Choice>
    </fieldset>
    if @is_current
        and thread.replies.any(it => it.hold is none)
        and thread.request.consent is not :full_story {
      <p class="alert warning">
        "The full story includes the replies so far, so please read those first."
        if thread.replies.any(it => it.hold is not none) {
          " It leaves out news that's waiting or private."
        }
      </p>
    }
    <Field label="Who you asked, or how (optional)" name="note" autocomplete="off"/>
    <button class.primary={@is_first_time and @is_current}>"Record their answer"</button>
  </form>
}

fn reads_alike(a: Summary, b: Summary) -> Bool {
  a.name == b.name and a.story == b.story and a.news_rule == b.news_rule
}

// None is ticked to begin with, so that nothing is shared by a slip.
view Choice(answer: Consent, children: view(), on.tick) {
  <label class="choice">
    <input
      type="radio"
      name="answer"
      value={answer.name}
      aria-label={answer.label()}
      required
      on.change={on.tick()}
    />
    <span><strong>{answer.label()}</strong><small>children()</small></span>
  </label>
}

// Neither is ticked to begin with, even if one was chosen last time.
view NewsChoices(name: Str) {
  <fieldset name="news_rule" class="choices nested" aria-label="Later news">
    for rule in NewsRule.all {
      <label class="choice">
        <input type="radio" name="news_rule" value={rule.name} aria-label={rule.label()}/>
        <span>
          <strong>{rule.label()}</strong>
          <small>
            match rule {
              :straight_up => "Any member's news is shown at once."
              :check_first => "New news waits until a visitor has asked {name} about it."
            }
          </small>
        </span>
      </label>
    }
  </fieldset>
}
