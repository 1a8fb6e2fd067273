// The magnified leg. Its row of pegs runs from (0, 0) to (1000, 0).
import ../rules/pitch { spell }
import ../rules/reading { runs }
import ../rules/row { Place, Row }
import ./note_colors { tint }

pub const nanometers_a_unit = 10_000.0

pub fn units(nanometers: Int) -> F64 { F64(nanometers) / nanometers_a_unit }

// The pegs and their labels keep their height at any scale.
pub view Leg(row: Row, scale: F64 = 1.0) {
  <g transform="scale({scale})"><Shin/><Thigh/></g>
  <path class="ridge" d="M0 1H{1000.0 * scale}"/>

  thickness = min(0.9 * scale, 0.55 + 0.35 * scale)

  <path class="pegs" stroke-width={thickness} d={peg_lines(row.pegs, scale)}/>
  <path
    class="stout-pegs"
    stroke-width={thickness + min(2.0, 2.0 * scale)}
    d={peg_lines(with_elbow_room(row.pegs), scale)}
  />
  for run in runs(row) {
    (from, to) = (units(run.from) * scale, units(run.to) * scale)
    name = spell(run.pitch)
    <rect x={from} y="5" width={to - from} height="22" rx="5" fill="{tint(run.pitch)}"/>
    if to - from > F64(9 + 4 * name.char_count()) {
      <text class="note-name" x={(from + to) / 2.0} y="22">{name}</text>
    }
  }
}

fn peg_lines(pegs: [Place], scale: F64) -> Text {
  pegs.map(peg => "M{(units(peg) * scale).to_fixed(2)} 0v-15").join("")
}

// A peg is drawn thin enough for a crowd, which would be hard to see where it stands alone.
fn with_elbow_room(pegs: [Place]) -> List<Place> {
  room = 45_000
  var found = List<Place>()
  for i, peg in pegs {
    if i > 0 and peg - pegs[i - 1] < room { continue }
    if i + 1 < pegs.size and pegs[i + 1] - peg < room { continue }
    found.push(peg)
  }

  found
}

view Thigh() {
  <path
    class="thigh"
    d="""
      M-30 0H1020C1050-14 1084 0 1082 28C1080 56 1046 62 1016 48C900 40 760 62 600 86
      C420 112 200 128 60 112C-20 102-78 78-78 42C-78 16-58 0-30 0Z
      """
  />
  <path class="herringbone" d={herringbone()}/>
  <path
    class="knee"
    d="M1030 10C1052 0 1072 12 1070 30C1068 42 1056 47 1044 44C1056 32 1050 16 1030 10Z"
  />
}

// The pattern that the jumping muscles make on a grasshopper's thigh.
fn herringbone() -> Text {
  List
    .filled_by(18, i => {
      depth = 34.0 - 0.15 * F64((i - 4) * (i - 4))
      "M{i * 42} 36l{depth} {depth}l{-depth} {depth}"
    })
    .join("")
}

view Shin() {
  <g class="shin" transform="translate(1052 34) rotate(-7.5)">
    <path class="spines" d={List.filled_by(12, i => "M{-110 - i * 34} 6l-20 17l8-17Z").join("")}/>
    <path d="M0-12L-540-7Q-550 0-540 7L0 12Z"/>
    <path d="M-544-6Q-580-22-612-18Q-622-10-610-5Q-576 8-544 6Z"/>
  </g>
}
