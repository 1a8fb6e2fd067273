// The guide that she follows in a try. Her marks don't depend on it.
import ../frames { on_each_frame }
import ../rules/row { Place, leg_length }
import ../state/player
import ../state/practice
import ./stage_geometry { handle_at }

pub view Firefly() {
  var flown: Place = 0

  // It waits at the start until she sets off, and goes back there if Practice is pressed again.
  task fly {
    restart on practice.is_under_way

    @flown = 0
    if not practice.is_under_way { return }
    await on_each_frame(milliseconds => {
      @flown = min(leg_length, @flown + player.glide_speed * milliseconds)
    })
  }

  <div class="guide" style.left="{handle_at(@flown)}%"><Drawing/></div>
}

// It's drawn heading left.
view Drawing() {
  <svg class="firefly" viewBox="-32 -32 64 64" role="img" aria-label="A firefly">
    <radialGradient id="glow">
      <stop offset="0.2" stop-color="#fbff9c"/>
      <stop offset="1" stop-color="#fbff9c" stop-opacity="0"/>
    </radialGradient>
    // It carries some night with it, or its glow would be lost on the pale leg.
    <circle class="night" r="29"/>
    <circle cx="8" cy="3" r="20" fill="url(#glow)"/>
    <path class="feelers" d="M-16-3q-2-8-9-9M-18-1q-5-4-10-2"/>
    <g class="outlined">
      <ellipse cx="8" cy="3" rx="11" ry="7.5" fill="#fdff6b"/>
      <ellipse cx="-5" cy="1" rx="7" ry="6" fill="#d9603f"/>
      <circle cx="-14" cy="1" r="5" fill="#4b3a1c"/>
      <path d="M-5-4q0-18 10-16q4 8-10 16q12-14 20-8q-2 9-20 8Z" fill="#e6f4f1dd"/>
    </g>
    <circle cx="-15.5" r="1.6" fill="white"/>
  </svg>
}
