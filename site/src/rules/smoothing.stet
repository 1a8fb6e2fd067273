// Gives the leg its speed. A pointer reports in jumps, which would sound like gravel, so each move
// drains through a chain of pools, and mixes there with its neighbors. A pool holds the hand's time
// as well as its distance, and the leg draws off a millisecond in each tick. So moves that share
// one speed come out at just that speed, however the frames deliver them.
import ./row { Place, leg_length }

// Where the hand was, which may be past an end of the leg. `time` is in microseconds, on the
// pointer's own clock.
pub data Report { place: Int, time: Size }

// Speeds are in nanometers a millisecond. At this one, the whole leg takes a tenth of a second.
pub const top_speed = 100_000

// The leg starts this many microseconds behind the hand. Reports come in bunches, so what it has in
// store drifts between the other two.
const trail = 100_000
const least_trail = 60_000
const most_trail = 155_000

// Many small pools forget a flick sooner than a few large ones. Together they hold `most_trail`.
const pool_count = 9
const pool_time = 18_000

data Pool { distance: F64 = 0.0, time: Int = 0 }

fn Pool.pour(edit self, other: Pool) {
  @distance += other.distance
  @time += other.time
}

// Takes out up to that much time, with its share of the distance.
fn Pool.draw(edit self, time: Int) -> Pool {
  if time <= 0 { return Pool {} }
  if time >= @time { return replace(edit self, Pool {}) }
  distance = @distance * F64(time) / F64(@time)
  @distance -= distance
  @time -= time
  Pool { distance, time }
}

// The oldest pool is first. The leg waits for as long as `time_left` is more than they hold.
pub type Smoothing { pools: List<Pool>, pub readonly time_left: Size }
  claim @time_left <= 160_000

pub fn Smoothing.new() -> Smoothing {
  Smoothing { pools: List.filled(pool_count, Pool {}), time_left: 0 }
}

// Takes in a move of the hand. `distance` is the part of it that moves the leg.
pub fn Smoothing.add(edit self, from: Report?, to: Report, distance: Place) {
  var move = Pool { distance: F64(distance), time: @book_time(from, to, distance) }
  for edit pool in @pools { pool.pour(move.draw(pool_time - pool.time)) }
}

// A move is given the time that it took. If that's unknown, or would put the leg too near the hand
// or too far behind, the leg falls in afresh.
fn Smoothing.book_time(edit self, from: Report?, to: Report, distance: Place) -> Int {
  if from is some(last) {
    elapsed = (to.time - last.time).clamp(0, most_trail)
    taken = elapsed * distance / (to.place - last.place).abs()
    was_on_leg = 0 < last.place < leg_length
    if was_on_leg and @time_left > 0 and least_trail <= @time_left + taken <= most_trail {
      @time_left += taken
      return taken
    }

    // A hand that comes in from past an end is up to speed, so the leg waits some whole ticks.
    if not was_on_leg and @time_left == 0 and taken < trail {
      @time_left = taken + (trail - taken) / 1000 * 1000
      return taken
    }
  }

  afresh = max(0, trail - @time_left)
  @time_left += afresh
  afresh
}

// The speed for the next tick. It makes up for any of `distance_left` that the leg is late for.
pub fn Smoothing.next_speed(edit self, distance_left: Int) -> Place {
  claim @time_left == max(0, old @time_left - 1000)
  claim if old @time_left == 0 { result == top_speed and result > 0 }

  tick = min(@time_left, 1000)
  if tick == 0 { return top_speed }
  @time_left -= tick
  due = @pools.sum(pool => pool.time) - @time_left
  var passed = Pool {}
  for edit pool in reverse @pools {
    pool.pour(passed)
    passed = pool.draw(due)
  }

  distance = F64(distance_left) - @pools.sum(pool => pool.distance)
  (distance * 1000.0 / F64(tick)).round().to_int_clamped(0, top_speed)
}
