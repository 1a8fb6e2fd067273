// Moves the leg through time, a millisecond at a tick, and times the click of each peg that it
// crosses. A pointer reports in jumps, which would sound like gravel, so the leg has a little
// weight.
import ./route { Route }
import ./row { Place, Row, crosses, leg_length }

// `time` is in microseconds since the bow was made.
pub data Click { peg: Place, time: Int }

// Whether the clicks all come between two times, and none comes before the one ahead of it.
spec fn are_in_order(clicks: [Click], start: Int, end: Int) -> Bool {
  (every click in clicks { start <= click.time <= end })
    and every i in 1..clicks.size { clicks[i - 1].time <= clicks[i].time }
}

// Speeds are in nanometers a millisecond. At the top one, the whole leg takes a tenth of a second.
const top_speed = 100_000
const least_speed = 20

// The share of its distance that each stage of the smoothing passes on in a tick. With three
// stages, the leg is about a tenth of a second behind the hand.
const flow = 0.028

// The distance still to go drains through two pools, which even out the pointer's jumps.
type Smoothing { gathering: F64 = 0.0, moving: F64 = 0.0 }

fn Smoothing.next_speed(edit self, distance_left: Int) -> Place {
  claim 0 < least_speed <= result

  waiting = F64(distance_left) - @gathering - @moving
  speed = flow * @moving
  @moving += flow * @gathering - speed
  @gathering += flow * (waiting - @gathering)
  speed.to_int_clamped(least_speed, top_speed)
}

pub type Bow { pub readonly route: Route, pub readonly time: Int, smoothing: Smoothing }

pub fn Bow.new(position: Place = 0) -> Bow {
  Bow { route: Route(position), time: 0, smoothing: Smoothing {} }
}

// Tells the bow that the hand has moved. It then owes a click for each peg on the way.
pub fn Bow.pull(edit self, to: Place) {
  claim @route.end() == to and @time == old @time
  claim every place: Place {
    @route.owed(place) == (old @route).owed(place) + Int(crosses(old @route.end(), to, place))
  }

  if @route.is_done() { @smoothing = Smoothing {} }
  @route.extend(to)
}

// Lifts the leg off the wing, and sets it down somewhere else. That crosses nothing.
pub fn Bow.lift(edit self, to: Place) {
  claim @route.position == to and @route.is_done() and @time == old @time

  @route = Route(to)
}

// Follows the hand for a while.
pub fn Bow.follow(edit self, row: Row, milliseconds: Size) -> List<Click> {
  claim @route.end() == old @route.end()

  // Each click pays off one crossing of its own peg, and nothing else does.
  claim every place: Place {
    result.count(click => click.peg == place)
      == if row.pegs.has(place) { (old @route).owed(place) - @route.owed(place) } else { 0 }
  }

  claim @time == old @time + milliseconds * 1000
  claim are_in_order(result, old @time, @time)

  // Whatever the smoothing does, the leg gains on the hand until it has caught up.
  claim @route.is_done()
    or 0 < @route.lag(least_speed) <= (old @route).lag(least_speed) - least_speed * milliseconds

  var clicks = List<Click>()
  for tick in 0..milliseconds {
    invariant are_in_order(clicks, old @time, @time)
    invariant @route.is_done()
      or @route.lag(least_speed) <= (old @route).lag(least_speed) - least_speed * tick

    speed = @smoothing.next_speed(@route.length())
    from = @route.position
    clicks.append(timed(@route.advance(row, speed), from, @time, speed))
    @time += 1000
  }

  clicks
}

// A stroke that leaves `from` at the time `start`, and keeps one speed all the way to `to`.
pub data SteadyStroke { from: Place, to: Place, start: Int, speed: Place } where speed > 0

// Whether a click comes in the very microsecond in which the stroke reaches its peg.
pub spec fn SteadyStroke.makes(self, click: Click) -> Bool {
  crosses(@from, @to, click.peg) and is_on_time(click, @from, @start, @speed)
}

spec fn is_on_time(click: Click, from: Int, start: Int, speed: Int) -> Bool {
  elapsed = click.time - start
  elapsed * speed <= (click.peg - from).abs() * 1000 < (elapsed + 1) * speed
}

// Whether the leg is just where the stroke should have brought it by now.
spec fn Bow.is_making(self, stroke: SteadyStroke) -> Bool {
  place = @route.position
  due = min((@time - stroke.start) * stroke.speed, (stroke.to - stroke.from).abs() * 1000)
  min(stroke.from, stroke.to) <= place <= max(stroke.from, stroke.to)
    and (place - stroke.from).abs() * 1000 == due
}

// The time between any two clicks of a steady stroke is their gap over its speed, to within a
// microsecond.
pub proof fn time_follows_gap(stroke: SteadyStroke, one: Click, other: Click) {
  require stroke.makes(one) and stroke.makes(other)
  claim ((other.time - one.time).abs() * stroke.speed - (other.peg - one.peg).abs() * 1000).abs()
    < stroke.speed
}

// Moves the leg by itself, at a perfectly steady speed, toward the knee or the hip.
pub fn Bow.glide(edit self, row: Row, to: Place, speed: Place, milliseconds: Size) -> List<Click> {
  require @route.is_done() and speed > 0
  claim @route.is_done()
  claim every place: Place {
    result.count(click => click.peg == place)
      == Int(row.pegs.has(place) and crosses(old @route.position, @route.position, place))
  }

  claim @time == old @time + milliseconds * 1000
  claim are_in_order(result, old @time, @time)

  // A stroke that's under way stays on schedule, so it doesn't matter how it's split into frames.
  claim every stroke: SteadyStroke {
    if stroke.to == to and stroke.speed == speed and (old self).is_making(stroke) {
      @is_making(stroke) and every click in result { stroke.makes(click) }
    }
  }

  from = @route.position
  reach = speed * milliseconds
  @route = Route(to.clamp(from - reach, from + reach))
  clicks = timed(row.crossed(from, @route.position), from, @time, speed)
  @time += milliseconds * 1000
  clicks
}

// Gives each peg the moment at which a leg that left `from` at the time `start` reaches it.
fn timed(pegs: [Place], from: Place, start: Int, speed: Int) -> List<Click> {
  proved require speed > 0
  claim result.size == pegs.size
  claim every i, click in result {
    click.peg == pegs[i] and is_on_time(click, from, start, speed)
  }

  claim every place: Place {
    result.count(click => click.peg == place) == pegs.count(peg => peg == place)
  }

  pegs.map(peg => Click { peg, time: start + (peg - from).abs() * 1000 / speed })
}
