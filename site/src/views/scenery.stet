// The parts of the stage that never move.
import ./stage_geometry { stage_height, stage_width, wing_x }

pub view Meadow() {
  <defs>
    <linearGradient id="dusk" x2="0" y2="1">
      <stop offset="0" stop-color="#122a3d"/>
      <stop offset="0.6" stop-color="#1b4a4c"/>
      <stop offset="1" stop-color="#3c6b45"/>
    </linearGradient>
    <linearGradient id="chitin" x2="0" y2="1">
      <stop offset="0" stop-color="#b7d95b"/>
      <stop offset="0.55" stop-color="#84b840"/>
      <stop offset="1" stop-color="#528c32"/>
    </linearGradient>
  </defs>
  <rect width={stage_width} height={stage_height} fill="url(#dusk)"/>
  <path
    class="stars"
    d={List.filled_by(46, i => "M{i * 263 % stage_width} {8 + i * i * 37 % 170}h0").join("")}
  />
  <path d={grass(70, 210)} fill="#173f3c" opacity="0.6"/>
  <path d={grass(53, 110)} fill="#11322d" opacity="0.8"/>
}

// The multipliers only scatter the blades, in the same way each time.
fn grass(blades: Int, tallest: Int) -> Text {
  List
    .filled_by(blades, i => {
      height = tallest - i * i * 29 % (tallest / 2)
      lean = i * 47 % 90 - 45
      root = "{i * (stage_width + 10) / blades} {stage_height}"
      "M{root}q0 {-height / 2} {lean} {-height}q{12 - lean} {height / 2} {12 - lean} {height}Z"
    })
    .join("")
}

// The wing's thick vein comes down to meet the tips of the pegs.
pub view Wing() {
  <g class="wing">
    <path
      class="membrane"
      d="""
        M-10 180C160 158 420 176 640 218C720 234 722 252 660 262Q620 268 {wing_x} 278Q570 266 500 264
        C320 262 140 256-10 238Z
        """
    />
    <path
      class="veins"
      d="""
        M-10 196C200 180 440 200 690 240M-10 210C200 206 440 222 668 258M80 173l-8 18l10 19l-8 18
        M160 172l-6 19l10 20l-8 23M240 174l-6 20l10 20l-8 24M320 178l-6 20l10 21l-8 23
        M400 185l-6 20l10 21l-8 21M480 194l-6 19l10 21l-8 19M556 204l-6 17l10 22l-8 20
        """
    />
    <path class="scraper" d="M-10 222C160 238 380 240 500 255Q570 264 {wing_x} 281"/>
    <text class="caption" x="726" y="238">"wing"</text>
  </g>
}
