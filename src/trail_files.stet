// Reads the files on the command line, and says which one is to blame if any is bad.
import cli
import io
import ./fast_drains
import ./place_lists
import ./places { Camp, Trailhead }
import ./profile { Gauge, Profile }
import ./survey { Distance }
import ./survey_file { Survey }
import ./tread { Thresholds }

// They're read, and blamed, in this order.
pub data TrailFiles {
  survey: cli.FileOrDash,
  drains: cli.File,
  trailheads: cli.File? = none,
  camps: cli.File? = none,
}

pub data Contents { trail: Profile, trailheads: List<Trailhead>, camps: List<Camp> }

pub data BadInput { message: Text }

// Runs `work`, and puts a file's name on any failure. An `io.Error` already has one.
inline fn blaming<T: Owned, E: Shown>(name: Str, work: fn() -> T fails E | io.Error) -> T {
  work() catch e {
    fail match e {
      io.Error(error) => BadInput { message: "{error.unquoted()}" }
      else => BadInput { message: "{name}: {e}" }
    }
  }
}

fn read_drains(file: cli.File) -> List<Int> {
  // No drain that a reader found is lost.
  claim if succeeds {
    (any fast_drains.read(_, _) returned found { found == result })
      or any place_lists.read_drains(_) returned found { found == result }
  }

  if fast_drains.read(file.path()) is some(found) { return found }
  blaming("{file}", () => place_lists.read_drains(io.read_text(file.path())))
}

type NoTrailheads {}

NoTrailheads is Shown {
  fn text(self) -> Text { "a plan needs at least one trailhead" }
}

fn read_trailheads(file: cli.File) -> List<Trailhead> {
  claim if succeeds {
    any place_lists.read_trailheads(_) returned listed { listed == result }
  }

  blaming("{file}", () => {
    found = place_lists.read_trailheads(io.read_text(file.path()))
    if found.is_empty() { fail NoTrailheads {} }
    found
  })
}

fn read_camps(file: cli.File) -> List<Camp> {
  claim if succeeds {
    any place_lists.read_camps(_) returned listed { listed == result }
  }

  blaming("{file}", () => place_lists.read_camps(io.read_text(file.path())))
}

// The places in the files that have been read so far.
type Listed { drains: List<Int> = [], trailheads: List<Trailhead> = [], camps: List<Camp> = [] }

// Measures the survey at the listed places, and checks that they're all on the trail.
fn TrailFiles.measure(self, opened: Survey, listed: Listed, thresholds: Thresholds) -> Profile {
  starts = listed.trailheads.map(trailhead => trailhead.at)
  tents = listed.camps.map(camp => camp.at)
  gauge = Gauge(listed.drains, starts + tents, thresholds)
  trail = blaming("{@survey}", () => opened.measure(gauge))
  blaming("{@drains}", () => trail.check_covers(listed.drains))
  if @trailheads is some(file) { blaming("{file}", () => trail.check_covers(starts)) }
  if @camps is some(file) { blaming("{file}", () => trail.check_covers(tents)) }
  trail
}

pub fn TrailFiles.read(self, thresholds: Thresholds) -> Contents {
  claim if succeeds { result.trail.gauge.thresholds == thresholds }

  claim if succeeds {
    any Survey.measure(_, _, _) returned measured { measured == result.trail }
  }

  // Each drain in the file lies on the trail, and the trail is cut at just those.
  claim if succeeds {
    any read_drains(file) returned drains {
      identical(file, @drains)
        and (every place in drains { result.trail.covers(place) })
        and every place: Distance { result.trail.gauge.has_drain(place) == drains.has(place) }
    }
  }

  claim if succeeds { places.are_marked(result.trailheads, result.trail) }

  claim if succeeds and @trailheads is some(named) {
    any read_trailheads(file) returned found {
      identical(file, named) and found == result.trailheads
    }
  }

  claim if succeeds { places.are_camps_marked(result.camps, result.trail) }

  claim if succeeds and @camps is some(named) {
    any read_camps(file) returned found { identical(file, named) and found == result.camps }
  }

  // Wherever a crew may be sent has a name.
  claim if succeeds {
    (every trailhead in result.trailheads { places.is_name(trailhead.name) })
      and every camp in result.camps { places.is_name(camp.name) }
  }

  opened = blaming("{@survey}", () => survey_file.open(@survey.path()))
  var listed = Listed {}
  {
    listed.drains = read_drains(@drains)
    if @trailheads is some(file) { listed.trailheads = read_trailheads(file) }
    if @camps is some(file) { listed.camps = read_camps(file) }
  } catch e {
    // A file is only blamed if all those before it are good, and it takes measuring to tell.
    _ = @measure(opened, listed, thresholds)
    fail e
  }

  trail = @measure(opened, listed, thresholds)
  Contents { trail, trailheads: listed.trailheads, camps: listed.camps }
}
