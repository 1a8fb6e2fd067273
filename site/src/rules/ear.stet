// What a listener makes of the last few seconds of clicks.
import ./bow { Click }

// Clicks are timed to the microsecond, so none can come faster than this.
pub type Rate = F64 where 0.0 <= it <= 1_000_000.0

// `time` is in microseconds. `rate` is in clicks a second, and is 0 for a click on its own.
pub data Heard { time: Int, rate: Rate }

pub type Sound = silence | one_click | separate_clicks(F64) | rattle(F64) | note(F64)

// These are in microseconds too.
pub const memory = 5_000_000
const longest_pause = 1_000_000

// Roughly where people stop counting clicks, and where they start to hear a pitch.
const slowest_rattle = 16.0
pub const lowest_note = 40.0

pub type Ear { pub readonly recent: List<Heard>, pub readonly total: Int, last_time: Int? }

pub fn Ear.new() -> Ear { Ear { recent: [], total: 0, last_time: none } }

// Has the next click rated as if the last had come at this time, or as if there had been none.
pub fn Ear.go_on_from(edit self, time: Int?) { @last_time = time }

// Gives each click its rate, going by the one before it.
pub fn Ear.hear(edit self, clicks: [Click]) -> List<Heard> {
  claim result.map(heard => heard.time) == clicks.map(click => click.time)
  claim @total == old @total + clicks.size

  var fresh = List<Heard>()
  for click in clicks {
    heard = Heard { time: click.time, rate: @rate_at(click.time) }
    @recent.push(heard)
    fresh.push(heard)
    @last_time = click.time
  }

  @total += clicks.size
  fresh
}

fn Ear.rate_at(self, time: Int) -> Rate {
  last = @last_time else return 0.0
  pause = time - last
  if pause > longest_pause { 0.0 } else { 1_000_000.0 / F64(max(pause, 1)) }
}

pub fn Ear.forget(edit self, now: Int) { @recent.retain(heard => now - heard.time < memory) }

pub fn Ear.sound(self, now: Int) -> Sound {
  last = @recent.last() else return :silence
  if now - last.time > longest_pause { return :silence }
  if last.rate == 0.0 { return :one_click }

  // One long pause is only the breath between two notes, so it takes two to slow the rate.
  rate = max(last.rate, @recent.get(@recent.size - 2)?.rate else 0.0)
  if rate < slowest_rattle {
    :separate_clicks(rate)
  } else if rate < lowest_note {
    :rattle(rate)
  } else {
    :note(rate)
  }
}
