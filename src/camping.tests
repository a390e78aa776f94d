import ./samples { across, downhill, measured, places_of, steady, step_by_step }
import ./survey { Measurement }

// Gives `scene` a level trail of 100 km, with these worn stretches, worst first, and these
// trailheads with their approaches. Places are in meters.
fn with_camping(
  worn: [(Int, Int)],
  heads: [(Int, Int)],
  tents: [Int],
  days: DayCount,
  scene: fn(Camping),
) {
  var rows: List<Measurement> = [across(0, 0)]
  for (from, to) in worn.sorted() {
    (start, end) = (u32(100 * from), u32(100 * to))
    rows.extend([across(start - 1, 0), downhill(start, 0), downhill(end, 0), across(end + 1, 0)])
  }

  rows.push(across(10_000_000, 0))
  trailheads = heads.map(((at, minutes)) => Trailhead {
    name: "",
    at: 100 * at,
    approach_minutes: u32(minutes),
  })

  camps = tents.map(at => Camp { name: "", at: 100 * at })
  drains = worn.flat_map(((from, to)) => [100 * from, 100 * to])
  trail = measured(rows, drains, step_by_step, places_of(trailheads, camps))
  repairs = List.filled_by(worn.size, job => {
    (from, to) = worn.sorted()[job]
    rank = 1 + (worn.find((from, to)) else panic("it's one of them"))
    Repair { rank: u32(rank), stretch: u32(2 * job + 1), worn_cm: u32(100 * (to - from)) }
  })

  scene(Camping(Inputs { trail, repairs, trailheads, camps, crew: steady, days }))
}

fn Camping.trailheads_used(self) -> List<Size> { @sites.map(site => site.trailhead) }
fn Camping.camp_for(self, job: Size) -> Size? { @choose(job)?.site.camp }

test "a camp's trailhead has the quickest walk in, with its approach, and is first in a tie" {
  heads = [(30_000, 0), (10_000, 0), (19_000, 136)]
  with_camping([], heads, [18_000, 20_000], 5, camping => {
    expect camping.trailheads_used() == [1, 0]
  })
}

test "the walk in may take all of a day, and no more" {
  with_camping([], [(0, 60)], [28_001, 28_000], 5, camping => {
    expect camping.sites.map(site => site.camp) == [1]
  })
}

test "the camp with the quickest walk over a stretch is chosen, and the first in a tie" {
  with_camping([(20_000, 20_100)], [(0, 0)], [15_000, 21_100, 19_000], 5, camping => {
    expect camping.camp_for(0) == 1
  })
}

test "a farther camp is chosen if the nearer can't finish in time" {
  // A day of travel has time for 91 m with the nearer camp, and 98 m with the farther.
  (days, chosen): (DayCount, Size) = each((2, 1), (3, 0))
  with_camping([(24_000, 24_190)], [(0, 0), (47_500, 0)], [23_700, 24_600], days, camping => {
    expect camping.camp_for(0) == chosen
  })
}

test "no camp is chosen for a stretch that's too far or too large" {
  with_camping([(1000, 3000), (40_000, 40_001)], [(0, 0)], [1000, 24_000], 5, camping => {
    expect camping.camp_for(0) is none and camping.camp_for(1) is none
  })
}

// Plans a trip to a job, and returns each day's minutes of walking, and its jobs with their meters.
fn Camping.days_for(self, job: Size, home_early: Bool = false) -> List<(Int, List<(Int, Int)>)> {
  choice = @choose(job) else panic("a camp will do")
  var is_taken = List.filled(@inputs.repairs.size, false)
  var (stay, jobs) = @inputs.lay_out(job, choice, @inputs.jobs_in_reach(choice.site), edit is_taken)
  if home_early { @inputs.go_home_early(edit stay) }
  expect jobs[0] == job and jobs.size == is_taken.count(each => each)
  stay.days.map(
    day => (
      day.walk / ms_per_minute,
      day.portions.map(portion => (Int(portion.job), portion.worn_cm / 100)),
    )
  )
}

test "a large stretch is shared, and a middle day with no work is dropped" {
  with_camping([(20_000, 20_600)], [(0, 30)], [20_000], 5, camping => {
    expect camping.days_for(0) == [(348, [(0, 110)]), (18, [(0, 385)]), (18, [(0, 105)]), (330, [])]
  })
}

test "a stretch on the way in adds no walking, and one behind the vehicle is walked twice" {
  worn = [(24_000, 24_200), (10_000, 10_100), (2000, 2100)]
  with_camping(worn, [(4000, 0)], [24_000], 2, camping => {
    expect camping.days_for(1) == [(300, [(1, 100)]), (360, [(0, 100)])]
  })
}

test "the other stretches go worst first, each whole to the earliest day with room" {
  worn = [(22_000, 22_300), (19_000, 19_200), (18_000, 18_160), (17_000, 17_100), (16_000, 16_150)]
  with_camping(worn, [(0, 0)], [20_000], 4, camping => {
    expect camping.days_for(4)
      == [(300, [(1, 100)]), (69, [(4, 300)]), (30, [(3, 200)]), (300, [(0, 150)])]
  })
}

test "the crew goes home early if the work and the walk out take all of a day, and no more" {
  // The walk over the stretch and out takes 6 hours, which leaves time for 100 m and not for 101.
  with_camping([(19_000, 19_575)], [(0, 60)], [20_000], 5, camping => {
    expect camping.days_for(0, home_early: true)
      == [(360, [(0, 100)]), (30, [(0, 375)]), (360, [(0, 100)])]
  })

  with_camping([(19_000, 19_576)], [(0, 60)], [20_000], 5, camping => {
    expect camping.days_for(0, home_early: true)
      == [(360, [(0, 100)]), (30, [(0, 375)]), (30, [(0, 101)]), (360, [])]
  })
}

test "going home early leaves a trip of two days as it is" {
  with_camping([(1000, 1100)], [(0, 0)], [2000], each(2, 5), camping => {
    expect camping.days_for(0, home_early: true) == [(30, [(0, 100)]), (30, [])]
  })
}
