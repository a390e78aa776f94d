// How long a crew takes to walk and to work. Times are rounded up, so that none is counted short.

pub type Hundredths = Decimal(2)

// These ranges go far beyond any crew. They keep the times for any survey within an Int.
pub type Hours = Hundredths where 0 < it <= 100_000
pub type WalkSpeed = Hundredths where 0 < it <= 100_000  // kilometers an hour
pub type ClimbRate = Int where 50 <= it <= 100_000       // meters an hour
pub type RepairRate = Int where 1 <= it <= 100_000       // meters an hour

pub const ms_per_minute = 60_000
pub const ms_per_hour = 3_600_000

pub data Crew {
  hours: Hours,
  walk_speed: WalkSpeed,
  climb_rate: ClimbRate,
  repair_rate: RepairRate,
  setup_minutes: u16,
}

pub fn Crew.limit_ms(self) -> Size { @hours.units * ms_per_hour / 100 }

// Naismith's rule, there and back: the length is walked twice, and each rise is climbed once.
pub fn Crew.round_trip_ms(self, length_cm: Int, climb_mm: Int) -> Int {
  (cm_per_hour, mm_per_hour) = (1000 * @walk_speed.units, 1000 * @climb_rate)
  time_ms(2 * length_cm, cm_per_hour) + time_ms(climb_mm, mm_per_hour)
}

// The time at one stretch, from unpacking the tools to packing them again.
pub fn Crew.repair_ms(self, worn_cm: Int) -> Size {
  Int(@setup_minutes) * ms_per_minute + time_ms(worn_cm, 100 * @repair_rate)
}

inline fn time_ms(amount: Int, per_hour: Int) -> Int {
  // This is the same, and quicker, when the product fits in an Int.
  if 0 <= amount < 1 << 40 {
    return Int((u64(amount) * ms_per_hour).ceil_div(u64(per_hour)))
  }

  amount.mul_div(ms_per_hour, per_hour, :ceiling) else panic("a survey's times fit in an Int")
}
