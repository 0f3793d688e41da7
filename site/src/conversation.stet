// The replies to a request, and the form for adding one.
import avatar { Avatar }
import calls
import icons { Icon }
import widgets/dialog
import ../../share/consent { Hold, Verdict }
import ../../share/dates
import ../../src/access { Readers }
import ../../src/replies
import ../../src/requests { Thread }
import ../../src/shown { ShownReply, Summary }
import ../../src/visiting
import ./form_keys { one_time_key }
import ./looks { change_tracker, reply_promise, second_look }

pub view Conversation(thread: Thread, changes: change_tracker) {
  live look = second_look(changes)

  <section class="stack">
    <h2>"News and encouragement"</h2>
    if thread.replies.is_empty() { <p class="muted">"Nobody has replied yet."</p> }
    <ol class="replies" tabindex="-1">
      for reply in thread.replies {
        <ReplyRow id={thread.request.id} reply={reply} changes={changes}>
          if thread.may_visit and reply.kind is :news {
            <div class="row verdicts">
              if reply.hold is not none and thread.readers is :every_member {
                <VerdictButton
                  verdict={:share}
                  news={reply}
                  on.click={
                    await @look.decide(seen => await Server.visiting.share_news(seen, reply.number))
                  }
                />
              }
              if reply.hold != :kept_private {
                <VerdictButton
                  verdict={:keep_private}
                  news={reply}
                  on.click={changes.add_own(
                    await Server.visiting.keep_private(thread.request.id, reply.number)
                  )}
                />
              }
            </div>
          }
        </ReplyRow>
      }
    </ol>
    <ReplyForm request={thread.request} readers={thread.readers} changes={changes}/>
  </section>
}

view ReplyRow(id: Text, reply: ShownReply, changes: change_tracker, children: view()) {
  live is_news = reply.kind is :news

  action remove() {
    skip if running

    detail = if @is_news { news_warning } else { "" }
    if await dialog.confirm(
      "Remove this reply?",
      detail: detail,
      accept: "Remove",
      is_destructive: true,
    ) {
      changes.add_own(await Server.replies.remove(id, reply.number))
    }
  }

  <li class.news={@is_news}>
    <Avatar name={reply.author}/>
    <div>
      <div class="row">
        <strong>{reply.author}</strong>
        if @is_news {
          <span class="label"><Icon name={icons.flame}/>"News"</span>
        }
        if reply.hold is some(hold) { <HoldBadge hold={hold}/> }
        <small class="muted">{dates.in_full(reply.written_on)}</small>
      </div>
      <p>{reply.text}</p>
      if reply.hold is not none {
        <small class="muted">"Only for its author, the request's writer and the visitors"</small>
      }
      children()
    </div>
    if reply.may_remove {
      <button
        class="ghost icon small"
        aria-label="Remove “{reply.text.first_bytes(40)}”"
        on.click={remove()}
      >
        <Icon name={icons.x}/>
      </button>
    }
  </li>
}

// Each keeps to its own side, so that a double tap on one can't land on the other.
view VerdictButton(verdict: Verdict, news: ShownReply, ...button) {
  <button
    class="small"
    class.end={verdict is :keep_private}
    aria-label="{verdict.label()}: “{news.text.first_bytes(40)}”"
    ...
  >
    {verdict.label()}
  </button>
}

view HoldBadge(hold: Hold) {
  match hold {
    :waiting => <span class="badge warning">
      <Icon name={icons.hourglass}/>"Waiting to be checked"
    </span>
    :kept_private => <span class="badge"><Icon name={icons.lock}/>"Kept private"</span>
  }
}

const news_warning = "The four Sundays will be counted as if this news had never come, so the request may drop off. If it has been closed before, it may close again."

// The two kinds have a button each, so that neither can be sent by default.
view ReplyForm(request: Summary, readers: Readers, changes: change_tracker) {
  live form_key = one_time_key(request.id)
  live promise = reply_promise(readers, request.news_rule)

  // This goes by the readers and not the revision, so that other people's replies stop nothing.
  live audience = calls.deciding_on(@promise.readers)

  <form
    class="card"
    key={@form_key.value}
    on.submit={
      made = await Server.replies.add(
        request.id, @audience.seen, @promise.news_rule, form,
      ) catch refusal {
        @promise.note_refusal(refusal)
        fail refusal
      }

      changes.add_own(made)
      @promise.note_sent()
      form.reset()
    }
  >
    <label>
      "Your reply"
      <textarea name="text" rows="3" required on.input={@promise.note_typing()}></textarea>
    </label>
    <small id="readers" class="muted">{who_reads(readers, request)}</small>
    <div class="kinds">
      <div>
        <button name="kind" value="encouragement">
          <Icon name={icons.heart}/>"Send encouragement"
        </button>
        <small class="muted">"A kind word. The Sundays stay as they are."</small>
      </div>
      <div>
        <button name="kind" value="news"><Icon name={icons.flame}/>"Share news"</button>
        <small class="muted">{effect_of_news(request)}</small>
      </div>
    </div>
  </form>
}

fn who_reads(readers: Readers, request: Summary) -> Text {
  name = request.first_name
  private: Text = "This stays private, unless {name} later agrees to share the full story."
  waits: Text = "waits until a visitor has checked it with {name}."
  match (readers, request.news_rule) {
    (:every_member, :straight_up) =>
      "Every member can read this, and the latest news is read aloud on Sunday."
    (:every_member, :check_first) => "Every member can read encouragement at once. News {waits}"
    (:writer_and_visitors, :straight_up) => private
    (:writer_and_visitors, :check_first) => "{private} Even then, news {waits}"
  }
}

fn effect_of_news(request: Summary) -> Text {
  if request.standing.is_current() or request.consent is :nothing {
    "How things are now. The four Sundays start again."
  } else {
    "Brings the request back, and {request.first_name} is asked again."
  }
}
