// A morning email that tells the visitors when they're needed. It has numbers and no names, since
// mail gets forwarded and can't be taken back.
import error
import json { Json }
import smtp
import server/jobs
import server/mail
import server/members { Member }
import server/saved_state { Tx }
import ./desk
import ./mail_settings { Mailer }
import ./roles
import ./state { database, State }
import ./sundays { Day }

// `stands_in_from` is the day of the first held-up email that this one has taken the place of.
data Reminder { visitor_id: Text, stands_in_from: Day? = none }

Reminder is Json { is_saved = true }

data Reminders {}

Reminders is jobs.Queue {
  name = "reminders"
  Value = Reminder

  // Earlier releases saved just the visitor's id.
  fn read(saved: jobs.SavedJson) -> Reminder {
    if saved.text().starts_with("\{") {
      saved.read<Reminder>()
    } else {
      Reminder { visitor_id: saved.text() }
    }
  }
}

fn first_due(job: jobs.Job<Reminder>) -> Day {
  job.value.stands_in_from else sundays.day_of(job.added_at)
}

pub fn queue_each_morning() {
  jobs.daily(database, "remind visitors", sundays.chapel_zone, queue_if_needed, hour: 8)
}

fn queue_if_needed(edit db: State, edit tx: Tx) {
  today = sundays.day_of(tx.now)
  if reasons(db, today, today).is_empty() { return }
  for visitor in tx.members.list().items.filter(is_serving) {
    // Today's takes the place of one that's held up, so that it has its own three days of trying
    // and the visitor doesn't get both. It leaves out the days that have had theirs.
    held = Reminders {}.first_for(tx, visitor.id)
    if held is some(job) { Reminders {}.cancel(edit tx, job) }
    stands_in_from = held.map(job => max(first_due(job), today - 2))
    Reminders {}.add(edit tx, visitor.id, Reminder { visitor_id: visitor.id, stands_in_from })
  }
}

fn is_serving(member: Member) -> Bool {
  roles.is_visitor(member.role) and not member.disabled and not member.invited
}

// Someone who is waiting to be asked, or has news to check, is mentioned every day. Those who are
// about to drop off are mentioned on Monday, which leaves a week for calling, and again on Friday.
// A mail that has been held up since `due_on` stands in for those of the days between.
fn reasons(db: State, due_on: Day, today: Day) -> List<Text> {
  requests = db.requests.all().to_list()
  to_ask = requests.count(((_, request)) => desk.needs_asking(request, today))
  to_check = requests.count(((id, request)) => desk.has_news_to_check(db, id, request, today))
  to_call = requests.count(((_, request)) => desk.is_about_to_drop(request, today))

  var lines = List<Text>()
  if to_ask > 0 {
    lines.push("{to_ask.with_noun("request is", "requests are")} waiting for consent.")
  }

  if to_check > 0 {
    lines.push("{to_check.with_noun("request has", "requests have")} news to check.")
  }

  if to_call > 0 and has_warning_day(due_on, today) {
    lines.push(
      "{to_call.with_noun("request", "requests")} will drop off after Sunday without news."
    )
  }

  lines
}

fn has_warning_day(first: Day, last: Day) -> Bool {
  for day in first..=last {
    if sundays.date_of(day).weekday() is 1 | 5 { return true }
  }

  false
}

// Sends the reminders until the server stops. account_mail.stet logs any fault in the settings.
pub fn send_queued() {
  mailer = mail_settings.mailer() catch _ { return }
  site_url = mail_settings.site_url() catch _ { return }
  Reminders {}.run_calls(database, :one_peer, job => send(mailer, site_url, job))
}

// If this fails, it's called again later, so it looks afresh at who they are and what there is.
fn send(mailer: Mailer, site_url: Href, job: jobs.Job<Reminder>) {
  visitor = database.members().get(job.value.visitor_id) else return
  lines = reasons(database.state(), first_due(job), sundays.day_of(Clock.now()))
  if lines.is_empty() or not is_serving(visitor) { return }

  address = smtp.Address.parse_international(visitor.name)
    else fail jobs.give_up(error.other("a visitor's address isn't valid"))
  link: Href = "{site_url}/visiting"
  message = smtp.Mail {
    sender: smtp.Mailbox { name: "The Chapel Prayer List", address: mailer.sender },
    to: [smtp.Mailbox { name: "", address }],
    subject: "The prayer list needs a visitor",
    text: "{lines.join("\n")}\n\nSee who they are at {link}\n",
  }

  with mail.Transport = mailer.relay { jobs.require_sent(mail.try_send("", message)) }
}
