// Points out the requests that are already there for a name. With none, it shows nothing.
import ../../share/dates
import ../../src/namesakes { Namesakes }
import ./badges { Candles, ConsentBadge }

// This doesn't wait for its answer, so the form round it works even if that never comes.
pub view NameHint(first_name: Text, surname: Text) {
  live answer = Server.namesakes.of_name(first_name, surname)

  <div class="announced" aria-live="polite">
    // Reading the failure keeps Stet's notice of it from covering the form's button.
    if @answer.failure is none and @answer is some(found) {
      <NamesakeList found={found} heading="Already posted for this name">
        "If it's the same person, open their request and share news there instead. If it's someone else, carry on."
      </NamesakeList>
    }
  </div>
}

pub view NamesakeList(found: Namesakes, heading: Str, children: view()) {
  if not found.listed.is_empty() {
    <section class="namesakes" aria-label={heading}>
      <h2>{heading}</h2>
      <p>children()</p>
      <ul>
        for entry in found.listed {
          <li>
            <div>
              <a href="/requests/{entry.id}">{entry.name}</a>
              <small>"Posted by {entry.writer} on {dates.in_full(entry.posted_on)}"</small>
            </div>
            <div class="row">
              <ConsentBadge consent={entry.consent} is_current={entry.standing.is_current()}/>
              <Candles standing={entry.standing}/>
            </div>
          </li>
        }
      </ul>
      if found.more > 0 {
        <p class="more">"There {if found.more == 1 { "is" } else { "are" }} {found.more} more."</p>
      }
    </section>
  }
}
