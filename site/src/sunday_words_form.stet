// Where a visitor records what the person would like read on Sunday.
import calls
import page
import widgets/toasts
import ../../src/requests { Thread }
import ../../src/shown { Version }
import ../../src/visiting

pub view SundayWordsForm(thread: Thread) {
  // A reload or Back forgets which consent any words were typed under. With this in the form's key,
  // they're quoted, and never put back ready to save.
  var opening = page.uuid()

  // `deciding_on` can forget a change after ten minutes. So words are sent with the version that
  // they were begun on, until a refusal has prompted a second look.
  var typed_for: Version? = none
  live decision = calls.deciding_on(@typed_for else thread.version)

  <form
    class="card"
    key={(thread.request.id, @opening)}
    on.submit={
      await Server.visiting.set_sunday_words(@decision.seen, form) catch refusal {
        if refusal.code == "changed_elsewhere" and @typed_for is not none {
          @typed_for = thread.version
        }

        fail refusal
      }

      @typed_for = none
      form.reset()
      toasts.show("Sunday's list is up to date.", kind: :success)
    }
  >
    <h2>"Words for Sunday"</h2>
    <div>
      <label>
        <small>
          "Agree these with {thread.request.first_name}, in up to 300 characters. They're read in place of the story. Leave them blank to have the story read."
        </small>
        <textarea
          name="words"
          aria-label="Words for Sunday"
          rows="3"
          value={thread.request.sunday_words else ""}
          on.input={if @typed_for is none { @typed_for = thread.version }}
        ></textarea>
      </label>
    </div>
    <button>"Save the words"</button>
  </form>
}
