// The song drifts away from the singer as a dot for each click, higher for quicker ones. Slow
// clicks stay apart and fast ones run into a line, just as they do for the ear.
import ../rules/ear { Heard, lowest_note, memory }
import ../rules/pitch { semitones_at }
import ./note_colors { hue }
import ./stage_geometry { phone_sky_percent, phone_sky_shift, song_end, song_start }

// Dots that are closer than this many microseconds would cover each other.
const least_pause = 12_000

pub view Song(clicks: [Heard], now: Int) {
  paths = dots_by_hue(clicks, now)

  <g
    class="sky"
    style.--phone-shift="{phone_sky_shift}px"
    style.--phone-scale="{phone_sky_percent}%"
  >
    // The song passes in front of the glass, where a dark edge sets it off from the pegs.
    <path class="song-edge" d={paths.values().join("")}/>
    <g class="song">
      for color, dots in paths key (color else -1) {
        <path d={dots} stroke="hsl({color else 45} 95% {if color is none { 92 } else { 74 }}%)"/>
      }
    </g>
  </g>
}

// Clicks that are too slow to be a note have no hue.
fn dots_by_hue(clicks: [Heard], now: Int) -> Map<Int?, Text> {
  var paths = Map<Int?, Text>()
  for i, click in clicks {
    if i > 0 and clicks[i - 1].time / least_pause == click.time / least_pause { continue }

    // A note's first click comes after a pause, so it takes its rate from the second.
    rate = max(click.rate, clicks.get(i + 1)?.rate else 0.0)
    color = if rate < lowest_note { none } else { some(hue(semitones_at(rate))) }
    x = F64(song_start) - F64(song_start - song_end) * F64(now - click.time) / F64(memory)
    y = 92.0 - 76.0 * ((max(rate, 1.0) / 150.0).log2() / 1.4).tanh()
    paths.get_or_insert(color, "").add("M{x.to_fixed(1)} {y.to_fixed(1)}h0")
  }

  paths
}
