// The server's routes.
import server/backend
import server/http
import ./account
import ./account_mail
import ./board
import ./desk
import ./managing
import ./namesakes
import ./people
import ./prayers
import ./reminders
import ./replies
import ./requests
import ./reset
import ./state { database }
import ./visiting

pub fn config() -> http.Config {
  http.Config {
    logged_params: ["id"],  // The log shows each mutation's id, so it mustn't be a secret.
  }
}

// A file's add_routes serves its queries and mutations.
pub fn add(edit router: backend.Router) {
  account.add_routes(edit router)
  board.add_routes(edit router)
  desk.add_routes(edit router)
  managing.add_routes(edit router)
  namesakes.add_routes(edit router)
  people.add_routes(edit router)
  prayers.add_routes(edit router)
  replies.add_routes(edit router)
  requests.add_routes(edit router)
  reset.add_routes(edit router)
  visiting.add_routes(edit router)
  backend.add_sign_out(edit router, database)
  router.background(() => account_mail.send_links(database))
  router.background(() => reminders.queue_each_morning())
  router.background(() => reminders.send_queued())
}

// Says who sent each request.
pub fn identify(request: backend.Credentials) -> backend.Identity {
  backend.identify(request, database.members())
}
