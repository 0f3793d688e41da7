// What a request's writer or a visitor can do to it.
import calls
import icons { Icon }
import router
import widgets/dialog
import widgets/menus
import widgets/toasts
import ../../src/managing
import ../../src/requests { Thread }
import ./looks { change_tracker }

pub view RequestMenu(thread: Thread, changes: change_tracker) {
  // Neither action shares anything, so this will do, though it can miss a change (looks.stet).
  live decision = calls.deciding_on(thread.version)

  action close() {
    skip if running

    detail =
      "It leaves the board and Sunday's list now. Its writer and the visitors can still read it."
    if await dialog.confirm("Close this request?", detail: detail, accept: "Close it") {
      changes.add_own(await Server.managing.close(@decision.seen))
    }
  }

  action delete() {
    skip if running

    detail = "The story and every reply go with it. This can't be undone."
    if await dialog.confirm(
      "Delete this request?",
      detail: detail,
      accept: "Delete it",
      is_destructive: true,
    ) {
      await Server.managing.delete(@decision.seen)
      toasts.show("The request has been deleted.")
      router.push("/")
    }
  }

  <menus.Menu>
    view label() { "Manage" <Icon name={icons.chevron_down}/> }
    <menus.MenuLink href="/requests/{thread.request.id}/edit">"Change the wording"</menus.MenuLink>
    if thread.request.standing.is_current() {
      <menus.MenuItem on.click={close()}>"Close the request"</menus.MenuItem>
    }
    if thread.may_delete {
      <menus.MenuItem on.click={delete()}>"Delete the request"</menus.MenuItem>
    } else {
      <menus.MenuItem disabled>"To delete it, ask a pastoral visitor"</menus.MenuItem>
    }
  </menus.Menu>
}
