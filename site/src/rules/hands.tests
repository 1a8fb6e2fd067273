// Hands to generate, and the mice and screens that they use.
import ./bow { Bow, Click }
import ./row { Row }
import ./smoothing { Report }

pub type Tenth = Int where 0 <= it <= 10
pub type ReportRate = Int where 60 <= it <= 1000
pub type FrameRate = Int where 60 <= it <= 144

// The rates are for a second. The reports are out of step by `offset` tenths of one.
pub data Device { reports: ReportRate, frames: FrameRate, offset: Tenth }

// Where a hand is at some millisecond, which may be past an end of the leg.
pub data Waypoint { time: F64, place: F64 }

// The hand moves evenly from each waypoint to the next.
fn place_at(path: [Waypoint], time: F64) -> Int {
  next = path.find_where(point => point.time > time) else path.size - 1
  (from, to) = (path[next - 1], path[next])
  share = (time - from.time) / (to.time - from.time)
  (from.place + share * (to.place - from.place)).round().to_int_clamped()
}

// Each frame brings the reports that have been made since the last one. Their places are rounded to
// a whole `pixel`, which is in nanometers.
pub fn clicks_along(row: Row, path: [Waypoint], device: Device, pixel: Int = 1) -> List<Click> {
  (period, end) = (1000.0 / F64(device.reports), path[path.size - 1].time)
  var bow = Bow(place_at(path, 0.0)), clicks = List<Click>()
  var time = period * F64(device.offset) / 10.0, now = 0.0
  while now < end + 200.0 {
    now += 1000.0 / F64(device.frames)
    while time <= min(now, end) {
      bow.pull(Report {
        place: place_at(path, time).floor_div(pixel) * pixel,
        time: (time * 1000.0).round().to_int_clamped(),
      })

      time += period
    }

    clicks.append(bow.follow(row, now.to_int_clamped() - bow.time / 1000))
  }

  clicks
}
