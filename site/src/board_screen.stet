// The first screen: everyone whom the chapel is praying for.
import icons { Icon }
import ../../share/dates
import ../../src/board
import ../../src/board { NameOnly }
import ../../src/shown { Summary }
import ./badges { Candles }
import ./layout { Shell }
import ./prayed { PrayedButton, PrayedCount }

view BoardScreen() at "/" in Shell {
  live shared = await Server.board.current()

  <title>"The prayer board"</title>
  <header>
    <hgroup>
      <h1>"The prayer board"</h1>
      <p>"Everyone here has been asked, and has chosen how much is said."</p>
    </hgroup>
    <a class="button primary" href="/new"><Icon name={icons.plus}/>"Ask for prayer"</a>
  </header>
  if @shared.stories.is_empty() and @shared.names.is_empty() {
    <p class="empty">
      "Nobody is on the board just now. If someone is on your heart, ask for prayer."
    </p>
  }
  <div
    class="board"
    class.with-aside={not @shared.stories.is_empty() and not @shared.names.is_empty()}
  >
    if not @shared.names.is_empty() { <Names names={@shared.names}/> }
    <ul class="requests">
      for request in @shared.stories { <StoryCard request={request}/> }
    </ul>
  </div>
}

view StoryCard(request: Summary) {
  <li class="card stack story-card">
    <div class="row spread top">
      <hgroup>
        <h2><a href="/requests/{request.id}">{request.name}</a></h2>
        <p>"Posted by {request.writer}"</p>
      </hgroup>
      <Candles standing={request.standing}/>
    </div>
    <p class="story">{request.story}</p>
    if request.latest_news is some(news) {
      <div class="latest-news">
        <small>"News from {news.author}, {dates.day_and_month(news.written_on)}"</small>
        <p>{news.text}</p>
      </div>
    }
    <footer class="row">
      <PrayedButton id={request.id} name={request.name}/>
      <a class="button" href="/requests/{request.id}">
        <Icon name={icons.message_circle}/>
        if request.reply_count == 0 {
          "Reply"
        } else {
          "{request.reply_count.with_noun("reply", "replies")}"
        }
      </a>
      <PrayedCount count={request.prayed_count}/>
    </footer>
  </li>
}

view Names(names: List<NameOnly>) {
  <aside class="card stack names" aria-label="By name alone">
    <hgroup>
      <h2>"By name alone"</h2>
      <p>"They'd be glad of our prayers, and would like the rest kept private."</p>
    </hgroup>
    <ul class="list">
      for person in names {
        <li>
          <span class="name">{person.first_name}</span>
          <PrayedButton id={person.id} name={person.first_name}/>
        </li>
      }
    </ul>
  </aside>
}
