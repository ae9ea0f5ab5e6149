// The lamps that are held by hand, whatever the cues do.
import ./fades { Fade }
import ./units { Instant, Lamp, lamp_count, Level, Look, Millis }

// A held lamp has the fade that brings it to its level. Any other is left to the cues.
pub data Holds { fades: [Fade?; lamp_count] = [none; lamp_count] }

pub type Levels = Map<Lamp, Level>

pub fn Holds.has(self, lamp: Lamp) -> Bool { @fades[lamp] is not none }

pub fn Holds.is_empty(self) -> Bool {
  claim result == every lamp: Lamp { not @has(lamp) }

  @fades.all(fade => fade is none)
}

// Holds some more lamps, which set off now from their levels in `current`.
pub fn Holds.adding(self, levels: Levels, current: Look, length: Millis, now: Instant) -> Holds {
  claim every lamp: Lamp {
    result.fades[lamp]
      == if levels.get(lamp) is some(to) {
        some(Fade { from: current[lamp], to, start: now, length })
      } else {
        @fades[lamp]
      }
  }

  var fades = @fades
  for lamp in 0..lamp_count {
    if levels.get(lamp) is some(to) {
      fades[lamp] = Fade { from: current[lamp], to, start: now, length }
    }
  }

  Holds { fades }
}

pub fn Holds.without(self, lamps: [Lamp]) -> Holds {
  claim every lamp: Lamp {
    result.fades[lamp] == if lamps.has(lamp) { none } else { @fades[lamp] }
  }

  var fades = @fades
  for lamp in lamps { fades[lamp] = none }

  Holds { fades }
}
