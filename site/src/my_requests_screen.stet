// The requests that this member has written.
import icons { Icon }
import ../../src/requests
import ./layout { Shell }
import ./request_row { RequestRow }

view MyRequestsScreen() at "/mine" in Shell {
  live mine = await Server.requests.mine()
  live current = @mine.filter(request => request.standing.is_current())
  live past = @mine.filter(request => not request.standing.is_current())

  <title>"My requests"</title>
  <header>
    <hgroup>
      <h1>"My requests"</h1>
      <p>"Each stays for four Sundays. Bring news, and the four start again."</p>
    </hgroup>
    <a class="button primary" href="/new"><Icon name={icons.plus}/>"Ask for prayer"</a>
  </header>
  if @current.is_empty() { <p class="empty">"You have no requests at the moment."</p> }
  <ul class="requests" id="current">
    for request in @current { <RequestRow request={request}/> }
  </ul>
  if not @past.is_empty() {
    <section>
      <h2>"Past requests"</h2>
      <ul class="requests" id="past">
        for request in @past { <RequestRow request={request}/> }
      </ul>
    </section>
  }
}
