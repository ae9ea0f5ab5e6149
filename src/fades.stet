// One lamp's move from a level to another, in a straight line.
import ./units { Instant, lamp_count, Level, Millis }

// How many fine steps make one percent. It's over the watts of the largest rig, so rounding every
// lamp up by a step adds less than a hundredth of a watt in all.
pub const fine_steps = 100_000_000

// A fade of no length is a lamp at rest at `to`.
pub data Fade { from: Level, to: Level, start: Instant, length: Millis }

pub type Fades = [Fade; lamp_count]

pub fn at_rest(level: Level) -> Fade { Fade { from: level, to: level, start: 0, length: 0 } }

pub fn Fade.end(self) -> Int { @start + @length }

// How much of the fade is over.
pub fn Fade.elapsed(self, time: Instant) -> Int { (time - @start).clamp(0, @length) }

// The level that the dimmer is given, which is rounded down.
pub fn Fade.level_at(self, time: Instant) -> Level {
  claim min(@from, @to) <= result <= max(@from, @to)
  claim if time >= @end() { result == @to }
  claim if time <= @start and @length > 0 { result == @from }
  claim if @start <= time < @start + @length {
    Int(result) == (Int(@from) * (@start + @length - time) + Int(@to) * (time - @start)) / @length
  }

  if @length == 0 { @to } else { Level(@level_times_length(time) / @length) }
}

// The level in fine steps, rounded up.
pub fn Fade.fine_level_at(self, time: Instant) -> Int {
  claim 0 <= result <= 100 * fine_steps

  if @length == 0 { return Int(@to) * fine_steps }
  (@level_times_length(time) * fine_steps).ceil_div(@length)
}

pub fn Fade.level_times_length(self, time: Instant) -> Int {
  claim Int(min(@from, @to)) * @length <= result <= Int(max(@from, @to)) * @length

  Int(@from) * @length + (Int(@to) - Int(@from)) * @elapsed(time)
}

// Whether this fade does from `now` on what `other` does from `then` on.
pub spec fn Fade.repeats(self, now: Instant, other: Fade, then: Instant) -> Bool {
  are_over = @start + @length <= now and other.start + other.length <= then
  are_in_step =
    @from == other.from and @length == other.length and @start - now == other.start - then
  @to == other.to and (are_over or are_in_step)
}

pub proof fn repeat_has_same_levels(
  fade: Fade,
  now: Instant,
  other: Fade,
  then: Instant,
  later: Int,
) {
  require fade.repeats(now, other, then), later >= 0
  require now + later <= units.end_of_time, then + later <= units.end_of_time

  claim fade.level_at(now + later) == other.level_at(then + later)
  claim fade.fine_level_at(now + later) == other.fine_level_at(then + later)
}
