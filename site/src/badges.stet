// The small signs that say how a request stands.
import icons { Icon }
import ../../share/consent { Consent }
import ../../share/standing { Standing }

// A candle for each of the four Sundays. One goes out as each Sunday passes.
pub view Candles(standing: Standing) {
  <span class="candles" class.last={standing.is_about_to_drop()}>
    <svg viewBox="0 0 48 24" aria-hidden="true">
      for place in 0..4 {
        <g transform="translate({place * 12} 0)" class.lit={place < standing.sundays_left}>
          <path class="flame" d="M6 1C8.6 4.4 9 6 9 7a3 3 0 0 1-6 0c0-1 .4-2.6 3-6z"/>
          <rect class="wax" x="3.5" y="11.5" width="5" height="12" rx="1"/>
        </g>
      }
    </svg>
    {standing.label()}
  </span>
}

// It loses its color once the request is off the board, since nothing is being shared then.
pub view ConsentBadge(consent: Consent, is_current: Bool) {
  <span class="badge {if is_current { tone(consent) } else { "" }}">
    match consent {
      :not_asked => <Icon name={icons.hourglass}/>
      :full_story => <Icon name={icons.book_open}/>
      :first_name => <Icon name={icons.user}/>
      :nothing => <Icon name={icons.lock}/>
    }
    {consent.label()}
  </span>
}

table tone(consent: Consent) -> Literal {
  :not_asked  => "warning"
  :full_story => "success"
  :first_name => "primary"
  :nothing    => ""
}
