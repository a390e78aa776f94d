// How long a crew takes to walk and to work. Times are rounded up, so that none is counted short.
part proofs/crew

import ./tread { climb_per_mm }

pub type Hundredths = Decimal(2)

// These ranges go far beyond any crew. They keep the times for any survey within an Int.
pub type Hours = Hundredths where 0 < it <= 100_000
pub type WalkSpeed = Hundredths where 0 < it <= 100_000  // kilometers an hour
pub type ClimbRate = Int where 50 <= it <= 100_000       // meters an hour
pub type RepairRate = Int where 1 <= it <= 100_000       // meters an hour

pub const ms_per_minute = 60_000
pub const ms_per_hour = 3_600_000

pub data Crew {
  hours: Hours,
  walk_speed: WalkSpeed,
  climb_rate: ClimbRate,
  repair_rate: RepairRate,
  setup_minutes: u16,
}

// The fewest whole milliseconds in which an amount gets done.
pub spec fn time_for(amount: Int, per_hour: Int) -> Int {
  opaque

  require per_hour > 0
  claim (result - 1) * per_hour < amount * 3_600_000 <= result * per_hour

  (amount * 3_600_000).ceil_div(per_hour)
}

// Naismith's rule. The climb is in hundredths of a millimeter.
pub spec fn Crew.time_on_foot(self, walked_cm: Int, climb: Int) -> Int {
  time_for(walked_cm, @walk_speed.units * 1000) + time_for(climb, @climb_rate * 100_000)
}

// There and back, the length is walked twice, and each rise is climbed once.
pub spec fn Crew.walking_time(self, length_cm: Int, climb: Int) -> Int {
  @time_on_foot(2 * length_cm, climb)
}

pub spec fn Crew.working_time(self, worn_cm: Int) -> Int {
  Int(@setup_minutes) * 60_000 + time_for(worn_cm, @repair_rate * 100)
}

pub spec fn Crew.has_time_for(self, ms: Int) -> Bool { 100 * ms <= @hours.units * 3_600_000 }

// How far the crew could walk in a day, one way and on the level.
pub spec fn Crew.reach(self) -> Int {
  opaque

  claim result > 0

  10 * @hours.units * @walk_speed.units
}

// The most worn tread of one stretch that fits in a day with this much walking.
pub spec fn Crew.room(self, walk: Int) -> Int {
  opaque

  claim result >= 0 and not @has_time_for(walk + @working_time(result + 1))
  claim result == 0 or @has_time_for(walk + @working_time(result))

  spare = @hours.units * 36_000 - walk - Int(@setup_minutes) * 60_000
  most = max(spare, 0) * (@repair_rate * 100) / 3_600_000
  proof time_is_within(most, @repair_rate * 100, spare)
  proof time_is_within(most + 1, @repair_rate * 100, spare)
  most
}

// The most that rounding up adds to a walk, when it's timed in two legs.
pub spec fn Crew.rounding_ms(self) -> Int {
  opaque

  claim 0 < result <= 74

  3600.ceil_div(@climb_rate) + 2
}

pub fn Crew.limit_ms(self) -> Size {
  claim @has_time_for(result) and not @has_time_for(result + 1)

  @hours.units * ms_per_hour / 100
}

pub fn Crew.reach_cm(self) -> Int {
  claim result == @reach()

  10 * @hours.units * @walk_speed.units
}

pub inline fn Crew.walk_ms(self, walked_cm: Int, climb: Int) -> Int {
  claim result == @time_on_foot(walked_cm, climb)

  (cm_per_hour, climb_per_hour) = (1000 * @walk_speed.units, 1000 * climb_per_mm * @climb_rate)
  time_ms(walked_cm, cm_per_hour) + time_ms(climb, climb_per_hour)
}

pub fn Crew.round_trip_ms(self, length_cm: Int, climb: Int) -> Int {
  claim result == @walking_time(length_cm, climb)

  @walk_ms(2 * length_cm, climb)
}

// The time at one stretch, from unpacking the tools to packing them again.
pub fn Crew.repair_ms(self, worn_cm: Int) -> Size {
  claim result == @working_time(worn_cm)

  Int(@setup_minutes) * ms_per_minute + time_ms(worn_cm, 100 * @repair_rate)
}

pub fn Crew.room_cm(self, walk_ms: Int) -> Size {
  claim result == @room(walk_ms)

  spare = @limit_ms() - walk_ms - Int(@setup_minutes) * ms_per_minute
  max(spare, 0) * (100 * @repair_rate) / ms_per_hour
}

inline fn time_ms(amount: Int, per_hour: Int) -> Int {
  proved require per_hour > 0
  claim result == time_for(amount, per_hour)

  // This is the same, and quicker, when the product fits in an Int.
  if 0 <= amount < 1 << 40 {
    return Int((u64(amount) * ms_per_hour).ceil_div(u64(per_hour)))
  }

  amount.mul_div(ms_per_hour, per_hour, :ceiling) else panic("a survey's times fit in an Int")
}
