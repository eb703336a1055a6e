// Which levels a lamp may be given.

// The finest lighting desks count to 65,535.
pub type Level = u16

// A percentage of a level.
pub type Scale = Int where 0 <= it <= 200

pub data Span { low: Level, high: Level } where low <= high

pub fn Span.only(level: Level) -> Span { Span { low: level, high: level } }

pub fn Span.has(self, level: Level) -> Bool { @low <= level <= @high }

pub fn Span.middle(self) -> Level { @low + (@high - @low) / 2 }

// The lamp stays at `level` unless a cue has a reason to move it, and always if it's locked.
pub data Dimmer { range: Span, level: Level, is_locked: Bool }
  where range.low <= level <= range.high

pub spec fn Dimmer.allows(self, level: Level) -> Bool {
  @range.low <= level <= @range.high and (not @is_locked or level == @level)
}

pub fn Dimmer.choices(self) -> Span {
  claim every level: Level { result.has(level) == @allows(level) }

  if @is_locked { Span.only(@level) } else { @range }
}

// Returns the choices that a cue's `within` leaves, counting from where the lamp rests.
pub fn Dimmer.choices_within(self, within: Level?) -> Span {
  claim every level: Level {
    result.has(level) == (@allows(level) and is_near(level, @level, within))
  }

  all = @choices()
  most = within else return all
  Span { low: @level - min(most, @level - all.low), high: @level + min(most, all.high - @level) }
}

pub spec fn is_near(level: Int, rest: Int, within: Level?) -> Bool {
  if within is some(most) { rest - most <= level <= rest + most } else { true }
}

// Returns the level in the range that's nearest to this percentage of `level`, with a half rounded
// up.
pub spec fn scaled_in(range: Span, level: Int, percent: Int) -> Int {
  hundredths = level * percent
  rounded = hundredths / 100 + if hundredths % 100 >= 50 { 1 } else { 0 }
  if rounded < range.low { range.low } else if rounded > range.high { range.high } else { rounded }
}

// A lock outranks a scale, and so does the lamp's range.
pub fn Dimmer.scaled(self, scale: Scale) -> Dimmer {
  claim result.range == @range and result.is_locked == @is_locked
  claim result.level == if @is_locked { @level } else { scaled_in(@range, @level, scale) }
  claim if scale == 100 { result == self }

  // Dimming never brightens a lamp, nor the reverse, and 0 takes it as low as it can go.
  claim if scale <= 100 { result.level <= @level } else { result.level >= @level }
  claim if scale == 0 { result.level == @choices().low }

  if @is_locked { return self }
  nearest = (Int(@level) * scale + 50) / 100
  Dimmer { ..self, level: Level(nearest.clamp(@range.low, @range.high)) }
}

// Returns none if the level is out of range, or the lamp is already locked at another one.
pub fn Dimmer.locked_at(self, level: Level) -> Dimmer? {
  claim (result is not none) == @allows(level)
  claim if result is some(locked) {
    locked.is_locked and locked.level == level and locked.range == @range
  }

  if not @choices().has(level) { return none }
  Dimmer { range: @range, level, is_locked: true }
}
