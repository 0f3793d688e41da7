// Sunday's list, to be read aloud from a sheet or a screen. It's made from the board, which is the
// same for everyone, so a visitor's copy has nothing that a member's doesn't.
import icons { Icon }
import ../../share/dates
import ../../src/board { Board }
import ./layout { Shell }

view SundayScreen(edit large: Bool = false) at "/sunday" in Shell {
  live shared = await Server.board.current()

  <title>"Sunday's list"</title>
  <div class="row spread tools">
    <label><input type="checkbox" role="switch" checked={edit @large}/> "Large print"</label>
    <button on.click={Window.print()}><Icon name={icons.printer}/>"Print"</button>
  </div>
  <article class="sheet" class.large={@large}>
    <hgroup>
      <h1>"Our prayers for others"</h1>
      <p>"Sunday {dates.in_full(@shared.sunday)}"</p>
    </hgroup>
    <Petitions shared={@shared}/>

    // This is said every week, so it doesn't tell anyone that a request is hidden.
    <p>"We pray for all whose needs are known to God alone."</p>
    <p class="response">"Lord, in your mercy," <strong>"hear our prayer."</strong></p>
    <footer>{reminder(@shared)}</footer>
  </article>
}

view Petitions(shared: Board) {
  for request in shared.stories {
    <div class="petition">
      <p>"We pray for " <strong>{request.name}</strong> "."</p>
      <p>{request.sunday_words else request.story}</p>
      if request.latest_news is some(news) {
        <p><em>"News from {dates.day_and_month(news.written_on)}: "</em>{news.text}</p>
      }
    </div>
  }
  if not shared.names.is_empty() {
    <div class="petition">
      <p id="first-names">
        "We remember by name " <strong>{spoken(shared.names.map(it => it.first_name))}</strong> "."
      </p>
      <p class="rubric">"Please say these names only, even if you know more."</p>
    </div>
  }
}

fn spoken(names: [Text]) -> Text {
  last = names.last() else return ""
  if names.size == 1 { last } else { "{names[..names.size - 1].join(", ")} and {last}" }
}

expect spoken(["Una"]) == "Una"
expect spoken(["Tom", "Tom", "Una"]) == "Tom, Tom and Una"

fn reminder(shared: Board) -> Text {
  if shared.today == shared.sunday {
    return "This is today's list. Please don't leave it lying about."
  }

  "As it stood on {dates.day_and_month(shared.today)}. People may change their minds, so check again on Sunday."
}
