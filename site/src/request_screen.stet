// One request, for someone who may read its story.
import icons { Icon }
import ../../share/dates
import ../../src/namesakes
import ../../src/requests
import ../../src/shown { Summary }
import ./badges { Candles, ConsentBadge }
import ./consent_form { ConsentForm }
import ./conversation { Conversation }
import ./layout { Shell }
import ./namesake_list { NamesakeList }
import ./prayed { PrayedButton, PrayedCount }
import ./request_menu { RequestMenu }
import ./looks
import ./sunday_words_form { SundayWordsForm }
import ./visit_log { VisitLog }

view RequestScreen(id: Text) at "/requests/{id}" in Shell {
  live thread = await Server.requests.thread(id)
  live others = await Server.namesakes.of_request(id)
  live request = @thread.request
  live changes = looks.change_tracker(@thread.version)

  // A name in the title would stay in the browser's history after consent had been taken back.
  <title>"A prayer request"</title>
  <div class="with-aside">
    <article class="stack">
      <div class="row spread">
        <hgroup>
          <h1>{@request.name}</h1>
          <p>"Posted by {@request.writer} on {dates.in_full(@request.posted_on)}"</p>
        </hgroup>
        if @thread.may_manage { <RequestMenu thread={@thread} changes={@changes}/> }
      </div>
      <p class="story">{@request.story}</p>
      if @request.sunday_words is some(words) {
        <div class="sunday-words">
          <small>"Words for Sunday, which are read in place of the story"</small>
          <p>{words}</p>
        </div>
      }
      // This comes before the phone number, so that it's noticed before anyone rings.
      <NamesakeList found={@others} heading="Also posted for this name">
        "This may be the same person. Each request has its own consent and Sundays."
      </NamesakeList>
      if @thread.contact is some(contact) and not contact.is_blank() {
        <p class="contact">
          <Icon name={icons.phone}/>
          <span>{contact} <small>"Only for the writer and the visitors"</small></span>
        </p>
      }
      <div class="row">
        <PrayedButton id={id} name={@request.name}/>
        <PrayedCount count={@request.prayed_count}/>
      </div>
    </article>
    <aside class="audience"><Audience request={@request}/></aside>
    <div class="conversation"><Conversation thread={@thread} changes={@changes}/></div>
    if @thread.may_visit {
      <aside class="stack visitor-forms" aria-label="For visitors">
        <ConsentForm thread={@thread} changes={@changes}/>
        if @thread.readers is :every_member {
          <SundayWordsForm thread={@thread} changes={@changes}/>
        }
        <VisitLog id={id}/>
      </aside>
    }
  </div>
}

view Audience(request: Summary) {
  <section class="card stack" aria-label="Who can see this">
    <div class="row spread">
      <h2>"Who can see this"</h2>
      <ConsentBadge consent={request.consent} is_current={request.standing.is_current()}/>
    </div>
    <p id="audience">{audience(request)}</p>
    if request.news_rule is :check_first {
      <p id="check">"Further news is checked with {request.first_name} before it's shared."</p>
    }
    <Candles standing={request.standing}/>
  </section>
}

fn audience(request: Summary) -> Text {
  (name, few) = (request.first_name, "{request.writer} and the pastoral visitors")
  if not request.standing.is_current() { return "It's off the board, so only {few}." }
  match request.consent {
    :not_asked => "Only {few}, until {name} has been asked."
    :full_story if request.sunday_words is not none => "Every member. The story is on the board, and the agreed words and the latest news are read on Sunday."
    :full_story => "Every member. {name} is happy for the story to be told here and on Sunday."
    :first_name => "Members see just “{name}”. The story and replies are only for {few}."
    :nothing => "Only {few}. {name} would rather that nothing were said."
  }
}
