// Divides a camping trip's first stretch among its days.

// The most days that a camping trip lasts.
pub type DayCount = Int where 2 <= it <= 14

pub const usual_days: DayCount = 5

// The worn tread that each day has time for. The first and last days are the ones that travel
// between the vehicle and the camp.
pub data Room { days: DayCount, travel_cm: Size, in_camp_cm: Size }

pub fn Room.on(self, day: Int) -> Size {
  if day == 0 or day == @days - 1 { @travel_cm } else { @in_camp_cm }
}

// Whether some day has room for all that the days before it leave, if each of those repairs the
// whole meters that it has room for.
pub spec fn can_finish(worn_cm: Int, days: Int, travel_cm: Int, in_camp_cm: Int) -> Bool {
  opaque

  claim if result and worn_cm > 0 { travel_cm > 0 or in_camp_cm > 0 }

  any last in 0..days {
    worn_cm - done_before(last, days, travel_cm, in_camp_cm)
      <= room_on(last, days, travel_cm, in_camp_cm)
  }
}

spec fn room_on(day: Int, days: Int, travel_cm: Int, in_camp_cm: Int) -> Int {
  if 0 < day < days - 1 { in_camp_cm } else { travel_cm }
}

spec fn done_before(end: Int, days: Int, travel_cm: Int, in_camp_cm: Int) -> Int {
  range_list(0, end).sum(day => room_on(day, days, travel_cm, in_camp_cm) / 100 * 100)
}

// Returns the worn tread that each day repairs, or none if the days can't finish it.
pub fn shares(worn_cm: Size, room: Room) -> List<Size>? {
  claim (result is not none) == can_finish(worn_cm, room.days, room.travel_cm, room.in_camp_cm)
  claim if result is some(found) {
    found.size == room.days
      and found.sum() == worn_cm
      and every day, share in found { share <= room.on(day) }
  }

  var parts = List<Size>.filled(room.days, 0)
  for day in 0..room.days {
    if worn_cm <= room.on(day) {
      parts[day] = worn_cm
      return parts
    }
  }

  var left = worn_cm
  spec days = room.days
  spec travel = room.travel_cm
  spec in_camp = room.in_camp_cm
  for day in 0..room.days {
    invariant left == worn_cm - done_before(day, days, travel, in_camp)
    invariant parts.sum() + left == worn_cm
    invariant every i, share in parts {
      share <= if i < day { room.on(i) } else { 0 }
    }

    invariant every i in 0..day {
      worn_cm - done_before(i, days, travel, in_camp) > room_on(i, days, travel, in_camp)
    }

    if left <= room.on(day) {
      parts[day] = left
      return parts
    }

    parts[day] = room.on(day) / 100 * 100
    left -= parts[day]
  }

  none
}

// A stretch is never given up on if there's any way at all to share it out in whole meters.
pub proof fn no_way_is_missed(meters: [Size], room: Room) {
  require meters.size == room.days, every day, each in meters { 100 * each <= room.on(day) }
  claim can_finish(100 * meters.sum(), room.days, room.travel_cm, room.in_camp_cm)

  last = room.days - 1
  prove every end in 0..=last {
    100 * meters[..end].sum() <= done_before(end, room.days, room.travel_cm, room.in_camp_cm)
  }
}
