// Why the times from a survey's marks are a day's real ones, and why no camp is overlooked.
part of camping

spec fn Inputs.is_route(self, route: Route, ends: Ends) -> Bool {
  @trail.owns(route.from)
    and @trail.owns(route.to)
    and route.from.at <= ends.near <= ends.far <= route.to.at
    and route.one_way_cm == ends.far - ends.near
    and route.approach == ends.approach
}

// Whether a route covers nothing beyond its ends.
spec fn Inputs.is_direct(self, route: Route, ends: Ends) -> Bool {
  @is_route(route, ends) and route.from.at == ends.near and route.to.at == ends.far
}

spec fn Inputs.is_site(self, site: Site) -> Bool {
  @is_way_in(site.trailhead, site.camp)
    and @is_direct(site.travel, travel_ends(@trailheads[site.trailhead], @camps[site.camp]))
    and @is_direct(site.in_camp, camp_ends(@camps[site.camp]))
}

// Whether each camp before `end` that can be used has a site.
spec fn Inputs.has_sites(self, sites: [Site], end: Int) -> Bool {
  every camp in 0..end {
    every trailhead in 0..@trailheads.size {
      if @is_way_in(trailhead, camp) {
        any site in sites { site.camp == camp }
      }
    }
  }
}

spec fn Inputs.walk_over(self, ends: Ends, stretch: Int) -> Int {
  require 0 <= stretch < @trail.cuts.size - 1

  @walk(ends, @trail.cuts[stretch].at, @trail.cuts[stretch + 1].at)
}

// Whether a choice's shares add up to the job, and each has room in its day.
spec fn Inputs.is_choice(self, choice: Choice, job: Int) -> Bool {
  stretch = @stretch_number(job)
  @is_site(choice.site)
    and stretches.is_worn(@trail, stretch)
    and choice.shares.size == @days
    and choice.shares.sum() == @worn_cm(job)
    and every at, share in choice.shares {
      ends = ends_on(at, @days, @trailheads[choice.site.trailhead], @camps[choice.site.camp])
      share <= @crew.room(@walk_over(ends, stretch))
    }
}

spec fn Inputs.is_day(self, day: Day, ends: Ends) -> Bool {
  @is_route(day.route, ends) and @is_day_within_hours(day, ends)
}

spec fn Inputs.has_room(self, day: Day, ends: Ends, job: Int, worn_cm: Int) -> Bool {
  stretch = @stretch_number(job)
  if not stretches.is_worn(@trail, stretch) { return false }
  from = min(day.route.from.at, @trail.cuts[stretch].at)
  to = max(day.route.to.at, @trail.cuts[stretch + 1].at)
  @crew.has_time_for(@walk(ends, from, to) + day.repair + @crew.working_time(worn_cm))
}

spec fn Inputs.are_days(self, days: [Day], site: Site, count: Int) -> Bool {
  @is_site(site) and every at, day in days {
    @is_day(day, ends_on(at, count, @trailheads[site.trailhead], @camps[site.camp]))
  }
}

proof fn has_one_way_in(inputs: Inputs, a: Int, b: Int, camp: Int) {
  claim if inputs.is_way_in(a, camp) and inputs.is_way_in(b, camp) { a == b }
}

proof fn is_out_of_reach(inputs: Inputs, trailhead: Int, camp: Int, stretch: Int) {
  require inputs.is_way_in(trailhead, camp), stretches.is_worn(inputs.trail, stretch)

  spec from = Int(inputs.trail.cuts[stretch].at)
  spec to = Int(inputs.trail.cuts[stretch + 1].at)
  spec tent = inputs.camps[camp]
  claim if max(to - tent.at, tent.at - from) > inputs.crew.reach() {
    not inputs.could_finish(trailhead, camp, stretch)
  }

  if max(to - tent.at, tent.at - from) <= inputs.crew.reach() { return }
  day_has_no_room(inputs, travel_ends(inputs.trailheads[trailhead], tent), from, to)
}

proof fn day_has_no_room(inputs: Inputs, ends: Ends, from: Int, to: Int) {
  spec low = min(from, ends.near)
  spec high = max(to, ends.far)

  require ends.approach >= 0, ends.near <= ends.far, high - low > inputs.crew.reach()

  claim inputs.crew.room(inputs.walk(ends, from, to)) == 0

  walked_cm = (ends.far - ends.near) + 2 * (ends.near - low) + 2 * (high - ends.far)
  no_room_out_of_reach(inputs.crew, ends.approach, walked_cm, inputs.trail.count(:climb, low, high))
}

proof fn no_site_will_do(inputs: Inputs, sites: [Site], stretch: Int) {
  require inputs.has_sites(sites, inputs.camps.size),
    every site in sites {
      inputs.is_way_in(site.trailhead, site.camp)
        and not inputs.could_finish(site.trailhead, site.camp, stretch)
    }

  claim not inputs.could_camp_for(stretch)

  prove every camp in 0..inputs.camps.size {
    every trailhead in 0..inputs.trailheads.size {
      not inputs.could_finish(trailhead, camp, stretch)
    }
  } by {
    if sites.first_where(site => site.camp == camp) is some(site) {
      has_one_way_in(inputs, site.trailhead, trailhead, camp)
    }
  }
}

proof fn idle_day_fits(inputs: Inputs, trailhead: Int, camp: Int) {
  require inputs.is_way_in(trailhead, camp)

  spec tent = inputs.camps[camp]
  claim inputs.crew.has_time_for(inputs.walk_in(inputs.trailheads[trailhead], tent))
  claim inputs.walk(camp_ends(tent), tent.at, tent.at) == 0
}

proof fn job_is_added(
  inputs: Inputs,
  jobs: [Size],
  before: [Day],
  days: [Day],
  at: Int,
  portion: Portion,
) {
  require inputs.are_finished(jobs, before), not jobs.has(portion.job), 0 <= at < before.size
  require days.size == before.size, days == before.with_item_at(at, days[at])
  require days[at].portions == before[at].portions + [portion],
    0 < portion.worn_cm == inputs.worn_cm(portion.job)

  claim inputs.are_finished(jobs + [portion.job], days)

  prove every day in before {
    inputs.keeps_to(day, jobs) and day.repaired(portion.job) == 0
  }
}
