// The requests that this member has written.
import ../../src/requests
import ./layout { Shell }

view MyRequestsScreen() at "/" in Shell {
  live mine = await Server.requests.mine()

  <title>"My requests"</title>
  <header>
    <h1>"My requests"</h1>
    <a class="button primary" href="/new">"Ask for prayer"</a>
  </header>
  <ul class="list">
    for request in @mine { <li>{request.name}</li> }
  </ul>
}
