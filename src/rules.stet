// What every change to the saved data must keep to. `State.rules` runs each of these on the data as
// it was before the change and as it is after. A row is none before it's added and once it's gone.
import server/saved_state { Tx }
import ./roles
import ./state { State }

pub fn requests_are_signed(before: State, after: State, tx: Tx) -> Bool {
  after.requests.all_changes(before.requests, (_, old_request, new_request) => {
    request = new_request else return true
    previous =
      old_request else return request.writer_id == tx.user_id and request.posted_at == tx.now
    request.writer_id == previous.writer_id and request.posted_at == previous.posted_at
  })
}

pub fn only_visitors_record_consent(before: State, after: State, tx: Tx) -> Bool {
  after.requests.all_changes(before.requests, (_, old_request, new_request) => {
    request = new_request else return true
    roles.is_visitor(tx.role) or request.consent == (old_request?.consent else :not_asked)
  })
}
