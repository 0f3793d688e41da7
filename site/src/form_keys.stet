// After a reload or Back, Stet puts back what was typed in a form that has the same key.
import page

// A key that's new each time that its form appears. By then the page has forgotten how the request
// stood when anything was typed, so the words are only quoted in a notice, and no tick is put back.
pub helper one_time_key(request_id: Text) {
  var opening = page.uuid()

  pub live value = (request_id, @opening)
}
