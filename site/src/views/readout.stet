// Captions for what the listener hears, so that the page can be played without sound.
import ../paint/colors
import ../rules/captions { describe_chorus, describe_ground }
import ../rules/land { spot_at }
import ../rules/reserve { reserved_since }
import ../state/calendar
import ../state/listener
import ../state/woods

pub view Readout() {
  <div class="readout" role="status">
    <p class="ground">
      if spot_at(listener.ear.at) is some(spot) {
        since = reserved_since(woods.reserves, spot)
        {describe_ground(woods.with_reserves.land[spot], calendar.year, reserved_since: since)}
      } else {
        "Beyond the county line"
      }
    </p>
    for chorus in listener.choruses key chorus.species {
      <p class="heard">
        <b style.color={colors.glow(chorus.species)}>{chorus.species.title}</b>
        " {describe_chorus(chorus)}"
      </p>
    }
    if listener.choruses.is_empty() { <p class="heard">"Only the wind"</p> }
  </div>
}
