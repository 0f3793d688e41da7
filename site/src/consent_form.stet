// Where a visitor records what the person said.
import widgets/toasts
import ../../share/consent { Consent, NewsRule }
import ../../share/words { Note }
import ../../src/requests { Thread }
import ../../src/visiting
import ./form_keys { one_time_key }
import ./layout { Field }
import ./looks { change_tracker, second_look }

pub view ConsentForm(thread: Thread, changes: change_tracker) {
  live form_key = one_time_key(thread.request.id)
  live look = second_look(changes)
  var is_full_story_ticked = false
  live name = thread.request.first_name
  live is_current = thread.request.standing.is_current()
  live is_first_time = thread.request.consent is :not_asked

  fn record(answer: Consent, note: Note, news_rule: NewsRule?) {
    await @look.decide(
      seen => await Server.visiting.record_consent(seen, answer, note, news_rule: news_rule)
    )
    @is_full_story_ticked = false
  }

  <form
    class="card"
    key={@form_key.value}
    on.submit={
      await record(form)
      form.reset()
      toasts.show("Their answer has been recorded.", kind: :success)
    }
  >
    <fieldset name="answer" class="choices">
      <legend>
        if @is_first_time { "What did {@name} say?" } else { "Has {@name} had a change of mind?" }
      </legend>
      if @is_current {
        <Choice answer={:full_story} on.tick={@is_full_story_ticked = true}>
          "Members see the name, story and replies. "
          if thread.request.sunday_words is none {
            "The story and latest news are read on Sunday."
          } else {
            "The agreed words and the latest news are read on Sunday."
          }
        </Choice>
        if @is_full_story_ticked { <NewsChoices name={@name}/> }
        <Choice answer={:first_name} on.tick={@is_full_story_ticked = false}>
          "Members see and hear “{@name}”, and no more."
        </Choice>
      }
      <Choice answer={:nothing} on.tick={@is_full_story_ticked = false}>
        "It stays off the board and off Sunday's list."
      </Choice>
    </fieldset>
    if @is_current
        and thread.replies.any(it => it.hold is none)
        and thread.request.consent is not :full_story {
      <p class="alert warning">
        "The full story includes the replies so far, so please read those first."
        if thread.replies.any(it => it.hold is not none) {
          " It leaves out news that's waiting or private."
        }
      </p>
    }
    <Field label="Who you asked, or how (optional)" name="note" autocomplete="off"/>
    <button class.primary={@is_first_time and @is_current}>"Record their answer"</button>
  </form>
}

// None is ticked to begin with, so that nothing is shared by a slip.
view Choice(answer: Consent, children: view(), on.tick) {
  <label class="choice">
    <input
      type="radio"
      name="answer"
      value={answer.name}
      aria-label={answer.label()}
      required
      on.change={on.tick()}
    />
    <span><strong>{answer.label()}</strong><small>children()</small></span>
  </label>
}

// Neither is ticked to begin with, even if one was chosen last time.
view NewsChoices(name: Str) {
  <fieldset name="news_rule" class="choices nested" aria-label="Later news">
    for rule in NewsRule.all {
      <label class="choice">
        <input type="radio" name="news_rule" value={rule.name} aria-label={rule.label()}/>
        <span>
          <strong>{rule.label()}</strong>
          <small>
            match rule {
              :straight_up => "Any member's news is shown at once."
              :check_first => "New news waits until a visitor has asked {name} about it."
            }
          </small>
        </span>
      </label>
    }
  </fieldset>
}
