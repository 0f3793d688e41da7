// Where a member asks for prayer.
import router
import ../../src/requests
import ./layout { Field, Shell }

view NewRequestScreen() at "/new" in Shell {
  <title>"Ask for prayer"</title>
  <h1>"Ask for prayer"</h1>
  <form
    class="card"
    on.submit={
      id = await Server.requests.post(form)
      router.push("/requests/{id}")
    }
  >
    <Field label="First name" name="first_name" required/>
    <Field label="Surname" name="surname"/>
    <label>"What shall we pray for?" <textarea name="story" required></textarea></label>
    <Field label="How can the visitor reach them?" name="contact"/>
    <button class="primary">"Send to the pastoral visitor"</button>
  </form>
}
