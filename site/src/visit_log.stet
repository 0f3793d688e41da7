// The visitors' own record of a request: what the person said, and each call.
import ../../share/dates
import ../../src/shown { ShownVisit }
import ../../src/visiting

pub view VisitLog(id: Text) {
  live visits = Server.visiting.log(id)

  <section class="card stack" aria-label="Visitors' notes">
    <h2>"Visitors' notes"</h2>
    <ol class="list" id="visits">
      for visit in @visits else [] { <li><VisitText visit={visit}/></li> }
    </ol>
    <form
      key={id}
      on.submit={
        await Server.visiting.add_note(id, form)
        form.reset()
      }
    >
      <label>
        "Add a note"
        <input
          name="note"
          aria-label="Add a note"
          placeholder="Rang, no answer"
          required
          autocomplete="off"
        />
        <small>"Only visitors see these. A note doesn't restart the four Sundays."</small>
      </label>
      <button>"Save the note"</button>
    </form>
  </section>
}

pub view VisitText(visit: ShownVisit) {
  <div class="visit">
    if visit.answer is some(answer) { <strong>"Recorded: {answer.label()}"</strong> }
    if visit.detail is some(detail) {
      match detail {
        :news_rule(rule) => <span>{rule.label()}</span>
        :decision(verdict, author, written_on) => {
          <strong>"Recorded: {verdict.label()}"</strong>
          <span>"News from {author}, {dates.in_full(written_on)}"</span>
        }
        :new_words => <strong>"Recorded: Words for Sunday"</strong>
        :no_words => <strong>"Cleared: Words for Sunday"</strong>
      }
    }
    if not visit.note.is_empty() { <p>{visit.note}</p> }
    <small>"{visit.visitor}, {dates.in_full(visit.made_on)}"</small>
  </div>
}
