// A request in a list, for its writer or a visitor.
import ../../share/dates
import ../../src/shown { Summary }
import ./badges { Candles, ConsentBadge }

pub view RequestRow(request: Summary, children: view()) {
  <li class="request-row">
    <div>
      <h3><a href="/requests/{request.id}">{request.name}</a></h3>
      <p class="excerpt">{request.story}</p>
      <small>"Posted by {request.writer} on {dates.in_full(request.posted_on)}"</small>
      children()
    </div>
    <div class="signs">
      <ConsentBadge consent={request.consent} is_current={request.standing.is_current()}/>
      <Candles standing={request.standing}/>
    </div>
  </li>
}
