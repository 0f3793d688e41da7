// The people and the steps that the scenes share. A scene starts on Monday 1 March 2027.
import calls { Edit, ExportCall, Seen }
import test_tabs { BrowserTab, css }
import server/scenarios { TestClient, move_clock }
import ../share/consent { Consent, Hold, NewsRule, Verdict }
import ../share/words { Details, ReplyKind }
import ./managing
import ./people { invited }
import ./replies
import ./requests { Thread }
import ./revisions { Version }
import ./visiting

// Ann writes the requests, Bo is another member, and Vi is the pastoral visitor.
pub fn ann_bo_and_vi() -> (TestClient, TestClient, TestClient) {
  (invited("ann"), invited("bo"), invited("vi", :visitor))
}

pub fn about(first_name: Str, story: Str = "Has a new hip.", surname: Str = "Pugh") -> Details {
  Details { first_name, surname, story, contact: "Ring the farm." }
}

// Returns the new request's id.
pub fn post(writer: TestClient, first_name: Str, surname: Str = "Pugh") -> Text {
  writer.send(Server.requests.post(about(first_name, surname: surname)))
}

pub fn thread(reader: TestClient, id: Str) -> Thread { reader.send(Server.requests.thread(id)) }

pub fn record(visitor: TestClient, id: Str, answer: Consent, news_rule: NewsRule = :straight_up) {
  seen = Seen.of(thread(visitor, id).version)
  _ = visitor.send(Server.visiting.record_consent(seen, answer, "", news_rule: news_rule))
}

pub const note_field = "Who you asked, or how (optional)"
pub const words_field = css("textarea[name=words]")

// Ticks an answer on a visitor's screen, and for the full story lets news go straight up.
pub fn tick(tab: BrowserTab, answer: Consent) {
  tab.click(answer.label())
  if answer is :full_story { tab.click("News can go straight up") }
}

// Posts a request and records the person's answer.
pub fn agreed(writer: TestClient, visitor: TestClient, first_name: Str, answer: Consent) -> Text {
  id = post(writer, first_name)
  record(visitor, id, answer)
  id
}

// Ann posts for Tom, who agrees to the full story if news is checked first.
pub fn checked(ann: TestClient, vi: TestClient) -> Text {
  id = post(ann, "Tom")
  record(vi, id, :full_story, news_rule: :check_first)
  id
}

pub fn reply(author: TestClient, id: Str, kind: ReplyKind, text: Str) {
  shown = thread(author, id)
  _ = author.send(
    Server.replies.add(id, Seen.of(shown.readers), shown.request.news_rule, kind, text)
  )
}

pub fn decide(visitor: TestClient, id: Str, number: Int, verdict: Verdict) {
  _ = visitor.send(deciding(thread(visitor, id).version, number, verdict))
}

pub fn deciding(seen: Version, number: Int, verdict: Verdict) -> ExportCall<Version> {
  match verdict {
    :share => Server.visiting.share_news(Seen.of(seen), number)
    :keep_private => Server.visiting.keep_private(seen.id, number)
  }
}

pub fn set_words(visitor: TestClient, id: Str, words: Str) {
  _ = visitor.send(setting_words(thread(visitor, id).version, words))
}

pub fn setting_words(seen: Version, words: Str) -> ExportCall<Version?> {
  Server.visiting.set_sunday_words(Seen.of(seen), words)
}

// Saves the edit form, with the fields that aren't given left as they are.
pub fn change_request(
  editor: TestClient,
  id: Str,
  first_name: Str? = none,
  surname: Str? = none,
  story: Str? = none,
  contact: Str? = none,
) {
  saved = editor.send(Server.managing.editable(id)).details
  typed = Details {
    first_name: first_name else saved.first_name,
    surname: surname else saved.surname,
    story: story else saved.story,
    contact: contact else saved.contact,
  }

  _ = editor.send(Server.managing.change(id, Edit.of(saved, typed)))
}

pub fn close_request(keeper: TestClient, id: Str) {
  _ = keeper.send(Server.managing.close(Seen.of(thread(keeper, id).version)))
}

pub fn delete_request(keeper: TestClient, id: Str) {
  keeper.send(Server.managing.delete(Seen.of(thread(keeper, id).version)))
}

pub fn replies_seen_by(reader: TestClient, id: Str) -> List<(Text, Hold?)> {
  thread(reader, id).replies.map(it => (it.text, it.hold))
}

// The numbers of all the replies, oldest first.
pub fn reply_numbers(visitor: TestClient, id: Str) -> List<Int> {
  thread(visitor, id).replies.map(it => it.number)
}

pub fn words_of(reader: TestClient, id: Str) -> Text? { thread(reader, id).request.sunday_words }

pub fn sundays_left(reader: TestClient, id: Str) -> Int {
  thread(reader, id).request.standing.sundays_left
}

pub fn last_sunday(reader: TestClient, id: Str) -> Text {
  "{thread(reader, id).request.standing.last_sunday}"
}

// What Sunday's list says of the people whose full story is shared.
pub fn read_on_sunday(reader: TestClient) -> List<Text> {
  reader.open_tab("/sunday").texts(css(".petition p"))
}

pub fn skip_days(days: Int) { move_clock(24h * days) }

// Each way in which a screen starts afresh, and Stet may put back what was typed on it.
pub type Reopening = reload | two_reloads | back | address | new_tab

// Returns the tab that then shows the screen.
pub fn reopened(client: TestClient, tab: BrowserTab, how: Reopening) -> BrowserTab {
  address = tab.address()
  match how {
    :reload => tab.reload()
    :two_reloads => for _ in 0..2 { tab.reload() }
    :back => {
      tab.click("Board")
      tab.back()
    }
    :address => {
      tab.click("Board")
      tab.visit(address)
    }
    :new_tab => {
      tab.close()
      return client.open_tab(address)
    }
  }

  tab
}
