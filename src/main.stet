// The command line: reads the options and the files, and prints a report.
import cli
import cores
import io
import system
import ./crew { ClimbRate, Crew, Hours, RepairRate, WalkSpeed }
import ./fast_drains
import ./place_lists
import ./places { Camp, Trailhead }
import ./plan
import ./profile { Gauge, Profile }
import ./report { Ranking, WorkList }
import ./sharing { DayCount }
import ./stretches
import ./survey { Distance }
import ./survey_file { Survey }
import ./tread { Angle, Grade, GradeLength, Thresholds }

// Finds the stretches of a surveyed trail that are most at risk of erosion.
data Options {
  steep: Grade = 10,            // tread is steep above this grade
  grade_over: GradeLength = 5,  // take the grade over this length, or step by step if it's 0
  fall_line: Angle = 30,        // tread runs straight downhill within this angle
  command: Command,
}

type Command =
  | rank(survey: cli.FileOrDash, drains: cli.File)  // list every stretch as CSV, worst first
  // group the worst stretches into work trips
  | plan(survey: cli.FileOrDash, drains: cli.File, trailheads: cli.File, PlanOptions)

data PlanOptions {
  trips: TripCount = 10,    // plan at most this many trips
  hours: Hours = 8,         // the most that a day may take, with all of its walking
  walk: WalkSpeed = 4,      // the crew's speed on the level
  climb: ClimbRate = 400,   // the climb that adds an hour to a walk
  repair: RepairRate = 50,  // the worn tread that the crew repairs in an hour
  setup: u16 = 10,          // the time to unpack and pack up at each stretch
  camps: cli.File?,         // camp at these places for the stretches that a day trip can't do
  days: DayCount?,          // the most that a camping trip lasts, which is 5 by default
  home_early: Bool,         // with --camps, walk out on the last day of work, if that fits --hours
}
  where days is none or camps is not none, "--days needs --camps",
    not home_early or camps is not none, "--home-early needs --camps"

type TripCount = u32 where it >= 1

Options is cli.Cli {
  steep as "--steep PERCENT",
  grade_over as "--grade-over METERS",
  fall_line as "--fall-line DEGREES",
  command as "COMMAND"
}

PlanOptions is cli.Cli {
  hours as "--hours HOURS",
  walk as "--walk KMH",
  climb as "--climb METERS",
  repair as "--repair METERS",
  setup as "--setup MINUTES",
  camps as "--camps FILE"
}

// Nothing is printed until all of the files have been read and accepted.
claim before io.write_stdout(_) { read_trail returned _ }

type BadInput { message: Text }

fn open_survey(file: cli.FileOrDash) -> Survey {
  survey_file.open(file.path()) catch e {
    fail match e {
      io.Error(error) => BadInput { message: "{error.unquoted()}" }
      else => BadInput { message: "{file}: {e}" }
    }
  }
}

fn measure(file: cli.FileOrDash, survey: Survey, gauge: Gauge) -> Profile {
  survey.measure(gauge) catch e {
    fail match e {
      io.Error(error) => BadInput { message: "{error.unquoted()}" }
      else => BadInput { message: "{file}: {e}" }
    }
  }
}

fn read_text(file: cli.File) -> Text {
  io.read_text(file.path()) catch e { fail BadInput { message: "{e.unquoted()}" } }
}

fn read_drains(file: cli.File) -> List<Int> {
  // No drain that a reader found is lost.
  claim if succeeds {
    (any fast_drains.read(_, _) returned found { found == result })
      or any place_lists.read_drains(_) returned found { found == result }
  }

  if fast_drains.read(file.path()) is some(found) { return found }
  text = read_text(file)
  place_lists.read_drains(text) catch e { fail BadInput { message: "{file}: {e}" } }
}

fn read_trailheads(file: cli.File) -> List<Trailhead> {
  claim if succeeds {
    any place_lists.read_trailheads(_) returned listed { listed == result }
  }

  text = read_text(file)
  found = place_lists.read_trailheads(text) catch e { fail BadInput { message: "{file}: {e}" } }
  if found.is_empty() {
    fail BadInput { message: "{file}: a plan needs at least one trailhead" }
  }

  found
}

fn read_camps(file: cli.File) -> List<Camp> {
  claim if succeeds {
    any place_lists.read_camps(_) returned listed { listed == result }
  }

  text = read_text(file)
  place_lists.read_camps(text) catch e { fail BadInput { message: "{file}: {e}" } }
}

fn check_on_trail(file: cli.File, found: [Int], trail: Profile) {
  trail.check_covers(found) catch e { fail BadInput { message: "{file}: {e}" } }
}

// Measuring the survey takes the places from the other files. But when several files are bad, the
// one to blame is the first on the command line, so their problems wait until it's been measured.
// The camps are blamed last.
fn read_trail(
  survey: cli.FileOrDash,
  drains_file: cli.File,
  trailheads_file: cli.File?,
  camps_file: cli.File?,
  thresholds: Thresholds,
) -> (Profile, List<Trailhead>, List<Camp>) {
  claim if succeeds { result.0.gauge.thresholds == thresholds }

  claim if succeeds {
    any Survey.measure(_, _, _) returned measured { measured == result.0 }
  }

  // Each drain in the file lies on the trail, and the trail is cut at just those.
  claim if succeeds {
    any read_drains(file) returned drains {
      identical(file, drains_file)
        and (every place in drains { result.0.covers(place) })
        and every place: Distance { result.0.gauge.has(place, true) == drains.has(place) }
    }
  }

  claim if succeeds { places.are_marked(result.1, result.0) }

  claim if succeeds and trailheads_file is some(named) {
    any read_trailheads(file) returned found { identical(file, named) and found == result.1 }
  }

  claim if succeeds { places.are_camps_marked(result.2, result.0) }

  claim if succeeds and camps_file is some(named) {
    any read_camps(file) returned found { identical(file, named) and found == result.2 }
  }

  // Wherever a crew may be sent has a name.
  claim if succeeds {
    (every trailhead in result.1 { places.is_name(trailhead.name) })
      and every camp in result.2 { places.is_name(camp.name) }
  }

  opened = open_survey(survey)
  var drains = List<Int>(), trailheads = List<Trailhead>(), camps = List<Camp>()
  var problem: BadInput? = none
  {
    drains = read_drains(drains_file)
    if trailheads_file is some(file) { trailheads = read_trailheads(file) }
    if camps_file is some(file) { camps = read_camps(file) }
  } catch e {
    problem = e
  }

  // A file that was refused, or never reached, has no places to check.
  (starts, tents) = (trailheads.map(trailhead => trailhead.at), camps.map(camp => camp.at))
  trail = measure(survey, opened, Gauge(drains, starts + tents, thresholds))
  check_on_trail(drains_file, drains, trail)
  if trailheads_file is some(file) { check_on_trail(file, starts, trail) }
  if problem is some(e) { fail e }
  if camps_file is some(file) { check_on_trail(file, tents, trail) }
  (trail, trailheads, camps)
}

// About how much of a report is made and written at a time.
const part_bytes = 64 << 10

// Makes the parts on all cores, and writes each as soon as its turn comes.
inline fn print<Part: Any>(parts: [Part], text_of: concurrent fn(Part) -> List<u8>) {
  _ = cores.fold(parts, :in_order, 0, text_of, (edit _, take text) => io.write_stdout(text))
}

fn run(options: Options) {
  claim never uses Stdout except [io.write_stdout]

  thresholds = Thresholds {
    steep_grade: options.steep,
    fall_line_angle: options.fall_line,
    grade_over: options.grade_over,
  }

  match options.command {
    :rank(survey, drains) => {
      (trail, _, _) = read_trail(survey, drains, none, none, thresholds)
      ranking = Ranking(trail)
      print(ranking.parts(part_bytes), part => ranking.text(part))
    }
    :plan(survey, drains, trailheads_file, given) => {
      (trail, trailheads, camps) =
        read_trail(survey, drains, trailheads_file, given.camps, thresholds)
      crew = Crew {
        hours: given.hours,
        walk_speed: given.walk,
        climb_rate: given.climb,
        repair_rate: given.repair,
        setup_minutes: given.setup,
      }

      days = given.days else sharing.usual_days
      made = plan.make(trail, trailheads, crew, given.trips, camps, days, given.home_early)
      work_list = WorkList(made)
      print(work_list.parts(part_bytes), part => work_list.text(part))
    }
  }
}

fn main() -> u8 {
  options = cli.read<Options>("trailwork") catch e { return cli.report(e) }
  run(options) catch e {
    return match e {
      BadInput(bad) => io.report(1, "trailwork: {system.unquoted_line(bad.message)}")
      io.Error(error) if error.reason is :closed => 141
      io.Error(error) => io.report(3, "trailwork: the output is incomplete: {error}")
    }
  }

  0
}
