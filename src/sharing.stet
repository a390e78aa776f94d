// Divides a camping trip's first stretch among its days.

// The most days that a camping trip lasts.
pub type DayCount = Int where 2 <= it <= 14

pub const usual_days: DayCount = 5

// The worn tread that each day has time for. The first and last days are the ones that travel
// between the vehicle and the camp.
pub data Room { days: DayCount, travel_cm: Size, in_camp_cm: Size }

pub fn Room.on(self, day: Int) -> Size {
  if day == 0 or day == @days - 1 { @travel_cm } else { @in_camp_cm }
}

// Returns the worn tread that each day repairs, or none if the days can't finish it.
pub fn shares(worn_cm: Size, room: Room) -> List<Size>? {
  var parts = List<Size>.filled(room.days, 0)
  for day in 0..room.days {
    if worn_cm <= room.on(day) {
      parts[day] = worn_cm
      return parts
    }
  }

  var left = worn_cm
  for day in 0..room.days {
    if left <= room.on(day) {
      parts[day] = left
      return parts
    }

    parts[day] = room.on(day) / 100 * 100
    left -= parts[day]
  }

  none
}
