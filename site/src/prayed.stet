// The button for saying "I've prayed", and the count of those who have.
import icons { Icon }
import ../../src/prayers

pub view PrayedButton(id: Text, name: Str) {
  // Every button on a screen shares this one request.
  live mine = Server.prayers.mine()
  live has_prayed =
    Server.prayers.set_prayed.pending_for(id)?.has_prayed else (@mine?.has(id) else false)

  <button
    class="prayed"
    aria-label="I've prayed for {name}"
    aria-pressed={@has_prayed}
    on.click={Server.prayers.set_prayed(id, not @has_prayed)}
  >
    <Icon name={if @has_prayed { icons.check } else { icons.hand_heart }}/>"I've prayed"
  </button>
}

pub view PrayedCount(count: Int) {
  if count > 0 {
    <small class="muted prayed-count">"{count} prayed this week"</small>
  }
}
