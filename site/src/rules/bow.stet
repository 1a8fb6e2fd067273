// Moves the leg through time, a millisecond at a tick, and times the click of each peg that it
// crosses.
import ./route { Route }
import ./row { Place, Row, crosses, leg_length }
import ./smoothing { Report, Smoothing, top_speed }

// `time` is in microseconds since the bow was made.
pub data Click { peg: Place, time: Int }

// Whether the clicks all come between two times, and none comes before the one ahead of it.
spec fn are_in_order(clicks: [Click], start: Int, end: Int) -> Bool {
  (every click in clicks { start <= click.time <= end })
    and every i in 1..clicks.size { clicks[i - 1].time <= clicks[i].time }
}

pub type Bow {
  pub readonly route: Route,
  pub readonly time: Int,
  smoothing: Smoothing,
  hand: Report?,
}

pub fn Bow.new(position: Place = 0) -> Bow {
  Bow { route: Route(position), time: 0, smoothing: Smoothing(), hand: none }
}

// The last hand's reports say nothing of a new one's speed.
pub fn Bow.take_hold(edit self) {
  claim identical(@route, old @route) and @time == old @time

  @hand = none
}

// Tells the bow where the hand is. It then owes a click for each peg on the way, whatever the
// report's time is.
pub fn Bow.pull(edit self, report: Report) {
  claim @route.end() == report.place.clamp(0, leg_length) and @time == old @time
  claim every place: Place {
    @route.owed(place)
      == (old @route).owed(place) + Int(crosses(old @route.end(), @route.end(), place))
  }

  if @route.is_done() { @smoothing = Smoothing() }
  to = report.place.clamp(0, leg_length)

  // A slow hand is reported in one place many times, and all of that time belongs to its next move.
  if @hand?.place != report.place {
    if to != @route.end() { @smoothing.add(@hand, report, (to - @route.end()).abs()) }
    @hand = report
  }

  @route.extend(to)
}

// Lifts the leg off the wing, and sets it down somewhere else. That crosses nothing.
pub fn Bow.lift(edit self, to: Place) {
  claim @route.position == to and @route.is_done() and @time == old @time

  @route = Route(to)
}

// How far the leg could go at top speed in the longest that it may take to catch up.
spec fn Bow.lag(self) -> Int {
  @route.lag(top_speed) + top_speed * ((@smoothing.time_left + 999) / 1000)
}

// Follows the hand for a while.
pub fn Bow.follow(edit self, row: Row, milliseconds: Size) -> List<Click> {
  claim @route.end() == old @route.end()

  // Each click pays off one crossing of its own peg, and nothing else does.
  claim every place: Place {
    result.count(click => click.peg == place)
      == if row.pegs.has(place) { (old @route).owed(place) - @route.owed(place) } else { 0 }
  }

  claim @time == old @time + milliseconds * 1000
  claim are_in_order(result, old @time, @time)

  // Whatever the smoothing does, its time runs out, and then the leg catches up at top speed.
  claim @route.is_done() or 0 < @lag() <= (old self).lag() - top_speed * milliseconds

  var clicks = List<Click>()
  for tick in 0..milliseconds {
    invariant are_in_order(clicks, old @time, @time)
    invariant @route.is_done() or @lag() <= (old self).lag() - top_speed * tick

    speed = @smoothing.next_speed(@route.length())
    from = @route.position
    if speed > 0 {
      clicks.append(timed(@route.advance(row, speed), from, @time, speed))
    }

    @time += 1000
  }

  clicks
}

// A stroke that leaves `from` at the time `start`, and keeps one speed all the way to `to`.
pub data SteadyStroke { from: Place, to: Place, start: Int, speed: Place } where speed > 0

// Whether a click comes in the very microsecond in which the stroke reaches its peg.
pub spec fn SteadyStroke.makes(self, click: Click) -> Bool {
  crosses(@from, @to, click.peg) and is_on_time(click, @from, @start, @speed)
}

spec fn is_on_time(click: Click, from: Int, start: Int, speed: Int) -> Bool {
  elapsed = click.time - start
  elapsed * speed <= (click.peg - from).abs() * 1000 < (elapsed + 1) * speed
}

// Whether the leg is just where the stroke should have brought it by now.
spec fn Bow.is_making(self, stroke: SteadyStroke) -> Bool {
  place = @route.position
  due = min((@time - stroke.start) * stroke.speed, (stroke.to - stroke.from).abs() * 1000)
  min(stroke.from, stroke.to) <= place <= max(stroke.from, stroke.to)
    and (place - stroke.from).abs() * 1000 == due
}

// The time between any two clicks of a steady stroke is their gap over its speed, to within a
// microsecond.
pub proof fn time_follows_gap(stroke: SteadyStroke, one: Click, other: Click) {
  require stroke.makes(one) and stroke.makes(other)
  claim ((other.time - one.time).abs() * stroke.speed - (other.peg - one.peg).abs() * 1000).abs()
    < stroke.speed
}

// Moves the leg by itself, at a perfectly steady speed, toward the knee or the hip.
pub fn Bow.glide(edit self, row: Row, to: Place, speed: Place, milliseconds: Size) -> List<Click> {
  require @route.is_done() and speed > 0
  claim @route.is_done()
  claim every place: Place {
    result.count(click => click.peg == place)
      == Int(row.pegs.has(place) and crosses(old @route.position, @route.position, place))
  }

  claim @time == old @time + milliseconds * 1000
  claim are_in_order(result, old @time, @time)

  // A stroke that's under way stays on schedule, so it doesn't matter how it's split into frames.
  claim every stroke: SteadyStroke {
    if stroke.to == to and stroke.speed == speed and (old self).is_making(stroke) {
      @is_making(stroke) and every click in result { stroke.makes(click) }
    }
  }

  from = @route.position
  reach = speed * milliseconds
  @route = Route(to.clamp(from - reach, from + reach))
  clicks = timed(row.crossed(from, @route.position), from, @time, speed)
  @time += milliseconds * 1000
  clicks
}

// Gives each peg the moment at which a leg that left `from` at the time `start` reaches it.
fn timed(pegs: [Place], from: Place, start: Int, speed: Int) -> List<Click> {
  proved require speed > 0
  claim result.size == pegs.size
  claim every i, click in result {
    click.peg == pegs[i] and is_on_time(click, from, start, speed)
  }

  claim every place: Place {
    result.count(click => click.peg == place) == pegs.count(peg => peg == place)
  }

  pegs.map(peg => Click { peg, time: start + (peg - from).abs() * 1000 / speed })
}
