// Marks the notes of a try. Speeds are compared as exact fractions, so that a note that's right on
// a limit is never rounded to the wrong side of it.
import ./pitch { steady_speed }
import ./row { Place }

// So many nanometers in so many microseconds.
pub data Speed { distance: Place, time: Size } where distance > 0

pub type Mark = steady | too_slow | too_fast

const quickest_tempo = Speed { distance: 5 * steady_speed, time: 1000 }

// This is above 0 if a speed is more than that percentage of another, and below 0 if it's less.
fn Speed.excess(self, other: Speed, percent: u8 = 100) -> i128 {
  i128(@distance) * other.time * 100 - i128(other.distance) * @time * percent
}

spec fn is_slower(one: Speed, other: Speed) -> Bool {
  one.distance * other.time < other.distance * one.time
}

// Of two middle speeds, only the slower passes.
spec fn is_median(tempo: Speed, speeds: [Speed]) -> Bool {
  speeds.has(tempo)
    and 2 * speeds.count(speed => is_slower(speed, tempo)) < speeds.size
    and 2 * speeds.count(speed => is_slower(tempo, speed)) <= speeds.size
}

fn tempo_of(speeds: [Speed]) -> Speed {
  require speeds.size > 0
  claim is_median(result, speeds)

  for tempo in speeds {
    slower = speeds.count(speed => speed.excess(tempo) < 0)
    faster = speeds.count(speed => speed.excess(tempo) > 0)
    if slower <= (speeds.size - 1) / 2 and faster <= speeds.size / 2 { return tempo }
  }

  panic("some speed is in the middle")
}

fn mark_of(speed: Speed, tempo: Speed) -> Mark {
  spec own = speed.distance * tempo.time
  spec usual = tempo.distance * speed.time
  claim (result is :steady) == (9 * usual <= 10 * own <= 11 * usual)
  claim if result is :too_slow { own < usual }
  claim if result is :too_fast { own > usual }

  if speed.excess(tempo, percent: 90) < 0 { return :too_slow }
  if speed.excess(tempo, percent: 110) > 0 { :too_fast } else { :steady }
}

// Returns none if the tempo is too quick to judge.
pub fn judge(speeds: [Speed]) -> List<Mark>? {
  require speeds.size > 0
  claim any median in speeds {
    is_median(median, speeds)
      and (result is none) == (median.distance * 1000 > 12_500 * median.time)
      and if result is some(marks) { marks == speeds.map(speed => mark_of(speed, median)) }
  }

  // She's judged by her own tempo, so she's never told that every note was wrong.
  claim if result is some(marks) { marks.has(:steady) }

  tempo = tempo_of(speeds)
  if tempo.excess(quickest_tempo) > 0 { return none }
  speeds.map(speed => mark_of(speed, tempo))
}

pub data Score { steady: Size, notes: Size } where steady <= notes

pub fn Score.stars(self) -> Int {
  claim 1 <= result <= 3
  claim (result == 3) == (@steady == @notes) and (result == 1) == (@steady < @notes - @steady)

  if @steady == @notes { 3 } else if 2 * @steady >= @notes { 2 } else { 1 }
}
