// Where a visitor records what the person would like read on Sunday.
import page
import widgets/toasts
import ../../share/words { SundayWords }
import ../../src/requests { Thread }
import ../../src/visiting
import ./looks { change_tracker, second_look }

pub view SundayWordsForm(thread: Thread, changes: change_tracker) {
  // A reload or Back forgets which consent any words were typed under. With this in the form's key,
  // they're quoted, and never put back ready to save.
  var opening = page.uuid()

  live look = second_look(changes)

  fn save(words: SundayWords) {
    await @look.decide(seen => await Server.visiting.set_sunday_words(seen, words))
  }

  <form
    class="card"
    key={(thread.request.id, @opening)}
    on.submit={
      // allow(unchecked-edit): `save` sends the version that the words are for.
      await save(form)
      form.reset()
      toasts.show("Sunday's list is up to date.", kind: :success)
    }
  >
    <h2>"Words for Sunday"</h2>
    <div>
      <label>
        <small>
          "Agree these with {thread.request.first_name}, in up to 300 characters. They're read in place of the story. Leave them blank to have the story read."
        </small>
        <textarea
          name="words"
          aria-label="Words for Sunday"
          rows="3"
          value={thread.request.sunday_words else ""}
        ></textarea>
      </label>
    </div>
    <button>"Save the words"</button>
  </form>
}
