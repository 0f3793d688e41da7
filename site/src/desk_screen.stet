// A pastoral visitor's list of whom to ask and whom to call.
import icons { Icon }
import ../../share/dates
import ../../src/desk { Errand }
import ./layout { Shell }
import ./request_row { RequestRow }
import ./visit_log { VisitText }

view DeskScreen() at "/visiting" in Shell {
  live errands = await Server.desk.errands()

  <title>"Visiting"</title>
  <header>
    <hgroup>
      <h1>"Visiting"</h1>
      <p>"Only pastoral visitors can see this page."</p>
    </hgroup>
    <a class="button" href="/visiting/register"><Icon name={icons.library}/>"Every request"</a>
  </header>
  <Errands id="to-ask" title="To ask" errands={@errands.to_ask} if_empty="Everyone has been asked.">
    "Nothing is shared until you've recorded what they'd like. Their Sundays are already counting."
  </Errands>
  <Errands
    id="to-check"
    title="News to check"
    errands={@errands.to_check}
    if_empty="No news is waiting."
  >
    "Ask them about each piece, and record their answer on the request's page."
  </Errands>
  <Errands
    id="about-to-drop"
    title="About to drop off"
    errands={@errands.about_to_drop}
    if_empty="Nothing drops off this Sunday."
  >
    "These go after Sunday {dates.day_and_month(@errands.sunday)}, unless someone calls and brings news."
  </Errands>
  if not @errands.just_dropped.is_empty() {
    <Errands id="just-dropped" title="Just dropped off" errands={@errands.just_dropped}>
      "These went in the last fortnight. News would bring them back."
    </Errands>
  }
}

view Errands(title: Str, errands: List<Errand>, if_empty: Str = "", children: view(), ...section) {
  <section ...>
    <hgroup>
      <h2>"{title} ({errands.size})"</h2>
      <p>children()</p>
    </hgroup>
    if errands.is_empty() {
      <p class="all-done"><Icon name={icons.check}/>{if_empty}</p>
    }
    <ul class="requests">
      for errand in errands key errand.request.id {
        <RequestRow request={errand.request}>
          for news in errand.waiting_news {
            <div class="waiting-news">
              <small>"News from {news.author}, {dates.day_and_month(news.written_on)}"</small>
              <p>{news.text}</p>
            </div>
          }
          if not errand.contact.is_empty() {
            <p class="contact"><Icon name={icons.phone}/>{errand.contact}</p>
          }
          if errand.last_visit is some(visit) and not visit.note.is_empty() {
            <blockquote><VisitText visit={visit}/></blockquote>
          }
        </RequestRow>
      }
    </ul>
  </section>
}
