// The screens for asking for prayer, and for changing what was asked.
import editing { Draft }
import router
import ../../share/words { Details }
import ../../src/managing
import ../../src/requests
import ./layout { Field, Shell }
import ./namesake_list { NameHint }

view NewRequestScreen() at "/new" in Shell {
  var draft = Draft<Details>.blank()

  <title>"Ask for prayer"</title>
  <hgroup>
    <h1>"Ask for prayer"</h1>
    <p>"For someone you know, or for yourself."</p>
  </hgroup>
  <div class="with-aside">
    // A form that says `edits` can't be sent while the hint is loading, so this one's fields are
    // read by their names. Its key never changes, which tells Stet to put back what was typed after
    // a reload or Back, even if the hint has changed.
    <form
      class="card"
      key={1}
      on.submit={
        // allow(unchecked-edit): the draft starts blank, and posting replaces nothing.
        id = await Server.requests.post(form)
        router.push("/requests/{id}")
      }
    >
      <RequestFields details={edit @draft}>
        <NameHint first_name={@draft.first_name.text()} surname={@draft.surname.text()}/>
      </RequestFields>
      <footer><button class="primary">"Send to the pastoral visitor"</button></footer>
    </form>
    <WhatHappensNext/>
  </div>
}

view WhatHappensNext() {
  <aside class="stack">
    <h2>"What happens next"</h2>
    <ol class="steps">
      <li>
        <strong>"It starts in private."</strong>"Only you and the pastoral visitors can see it."
      </li>
      <li>
        <strong>"They choose."</strong>
        "A visitor asks them whether we may share the full story, only their first name, or nothing."
      </li>
      <li>
        <strong>"It lasts four Sundays."</strong>
        "Those count from today, and start again whenever someone brings news."
      </li>
    </ol>
  </aside>
}

view EditRequestScreen(id: Text) at "/requests/{id}/edit" in Shell {
  live saved = await Server.managing.editable(id)
  var draft = Draft.of(@saved.details)

  <title>"Change a request"</title>
  <h1>"Change a request"</h1>
  <div class="with-aside">
    <form
      class="card"
      edits={edit @draft}
      key={id}
      on.submit={
        await Server.managing.change(id, form)
        router.push("/requests/{id}")
      }
    >
      if @saved.consent.is_shared() {
        <p class="alert warning">
          "{@saved.details.first_name} agreed to these words. If you change the name or the story, the request leaves the board until a visitor has asked again. To say how things are now, share news instead."
        </p>
      }
      <RequestFields details={edit @draft}/>
      <footer>
        <button class="primary">"Save"</button>
        <button type="button" on.click={router.push("/requests/{id}")}>"Cancel"</button>
      </footer>
    </form>
  </div>
}

// Any children go between the name and the story.
view RequestFields(edit details: Draft<Details>, children: view()) {
  <div class="side-by-side">
    <Field
      label="Their first name"
      name="first_name"
      value={edit @details.first_name}
      required
      autocomplete="off"
    />
    <Field
      label="Surname (optional)"
      name="surname"
      value={edit @details.surname}
      autocomplete="off"
    />
  </div>
  children()
  <div>
    <label>
      "What shall we pray for?"
      <textarea
        aria-label="What shall we pray for?"
        name="story"
        value={edit @details.story}
        required
      ></textarea>
      <small>
        "If they agree to the full story, these words are read out as you write them, unless they choose others for Sunday."
      </small>
    </label>
  </div>
  <div>
    <label>
      "How can the visitor reach them? (optional)"
      <input
        aria-label="How can the visitor reach them?"
        name="contact"
        value={edit @details.contact}
        autocomplete="off"
      />
      <small>"A phone number, a ward or a good time to call. Other members never see this."</small>
    </label>
  </div>
}
