// A magnifying glass on the spot where the wing meets the pegs, which shows them one by one.
import ../state/player
import ../state/workshop
import ./leg { units }
import ./stage_geometry { wing_x }

const power = 11.0

// How far the glass sees on each side of the wing, in nanometers.
const reach = 95_000

// This is 1 at a click, and fades to 0 as the wing stops ringing.
live ringing = if player.ear.recent.last() is some(click) {
  max(0.0, 1.0 - F64(player.now - click.time) / 160_000.0)
} else {
  0.0
}

pub view Lens() {
  live near = workshop.row.pegs.filter(peg => (peg - player.position).abs() <= reach)
  live tip = 7.0 * @ringing * (@ringing * 14.0).sin()

  <path class="beam" d="M{wing_x - 80} 176L{wing_x - 13} 274H{wing_x + 13}L{wing_x + 80} 176Z"/>
  <circle class="spot" cx={wing_x} cy="283" r="15"/>
  <g transform="translate({wing_x} 118)">
    <clipPath id="glass"><circle r="100"/></clipPath>
    <g clip-path="url(#glass)">
      <circle r="100" fill="#14393f"/>
      <path
        class="big-pegs"
        d={@near
          .map(peg => "M{(units(peg - player.position) * power).to_fixed(1)} 42v-40")
          .join("")}
      />
      <rect
        x="-110"
        y="42"
        width="220"
        height="80"
        fill="url(#chitin)"
        stroke="#4b3a1c"
        stroke-width="7"
      />
      <path class="membrane" d="M-110-110H110V-62Q30-58 {@tip} 2Q-30-44-110-50Z"/>
      <path class="vein" d="M-104-80Q-14-66 {@tip} 8Q-26-52-104-64Z"/>
      <path class="spark" opacity={@ringing} d="M-18-8l-14-7M-20 2l-15 0M18-8l14-7M20 2l15 0"/>
    </g>
    <circle class="rim" r="101"/>
    <path class="glint" d="M42-76A87 87 0 0 1 80-34"/>
  </g>
}
