// Where a visitor records what the person would like read on Sunday.
import widgets/toasts
import ../../share/words { SundayWords }
import ../../src/requests { Thread }
import ../../src/visiting
import ./form_keys { one_time_key }
import ./looks { change_tracker, second_look }

pub view SundayWordsForm(thread: Thread, changes: change_tracker) {
  live form_key = one_time_key(thread.request.id)
  live look = second_look(changes)

  fn save(words: SundayWords) {
    await @look.decide(seen => await Server.visiting.set_sunday_words(seen, words))
  }

  <form
    class="card"
    key={@form_key.value}
    on.submit={
      // allow(unchecked-edit): `save` sends the version that the words are for.
      await save(form)
      form.reset()
      toasts.show("Sunday's list is up to date.", kind: :success)
    }
  >
    <h2>"Words for Sunday"</h2>
    <div>
      <label>
        <small>
          "Agree these with {thread.request.first_name}, in up to 300 characters. They're read in place of the story. Leave them blank to have the story read."
        </small>
        <textarea
          name="words"
          aria-label="Words for Sunday"
          rows="3"
          value={thread.request.sunday_words else ""}
        ></textarea>
      </label>
    </div>
    <button>"Save the words"</button>
  </form>
}
