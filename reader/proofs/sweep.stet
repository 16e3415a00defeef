// Why each ballot is from its own line, and why a sweep only depends on what its layer shows.

part of sweep

// What `read_line` makes of a scanner, for claims, which can't edit one.
fn after_line(before: Scanner, number: Int, grays: [Level]) -> Scanner? {
  if grays.size > 1 << 30 { return none }

  var scanner = before
  scanner.read_line(number, grays)
  scanner
}

proof fn one_more_line(
  before: Scanner,
  after: Scanner,
  grays: List<Level>,
  picture: Layer,
  all: [Line],
  number: Int,
) {
  require 0 <= number < all.size, are_levels(grays, picture, all[number])
  require after_line(before, number, grays) is some(made) and identical(made, after)
  require adds_only(before.caster.ballots, after.caster.ballots, number)
  require are_cast_on(before.caster.ballots, picture, all)

  claim are_cast_on(after.caster.ballots, picture, all)
}

// Different numbers on ballots are different lines of the photo.
pub proof fn twice_is_apart(found: Sweep, picture: Layer, place: Place, symbol: Symbol) {
  about found.is_seen_apart(picture, place, symbol)
  claim if found.is_of(picture) and votes.is_seen_twice(found.ballots, place, symbol) {
    found.is_seen_apart(picture, place, symbol)
  }
}

// Whether two layers have the same levels along each of these lines.
spec fn agree_on(one: Layer, other: Layer, all: [Line]) -> Bool {
  every line in all {
    every at in 0..line.count {
      level_at(one, line.x, line.y, at) == level_at(other, line.x, line.y, at)
    }
  }
}

proof fn alike_lines(one: Layer, other: Layer, all: [Line]) {
  require alike(one, other), are_inside(all, one)

  claim are_inside(all, other) and agree_on(one, other, all)

  prove every line in all {
    every at in 0..line.count {
      level_at(one, line.x, line.y, at) == level_at(other, line.x, line.y, at)
    }
  } by {
    levels.alike_levels(one, other, line)
  }
}

proof fn same_stripes(one: Layer, other: Layer, probes: [Line]) {
  require are_inside(probes, one), are_inside(probes, other), agree_on(one, other, probes)

  claim has_stripes(one, probes) == has_stripes(other, probes)

  prove every n in 0..probes.size + 1 {
    if has_stripes.given(one, probes).reaches(n) and has_stripes.given(other, probes).reaches(n) {
      identical(
        has_stripes.given(one, probes).after(n).finder,
        has_stripes.given(other, probes).after(n).finder,
      )
        and has_stripes.given(one, probes).after(n).is_found
          == has_stripes.given(other, probes).after(n).is_found
    }
  }
}

proof fn same_look(one: Layer, other: Layer, probes: [Line], scale: F64) {
  require are_inside(probes, one), are_inside(probes, other), agree_on(one, other, probes)
  require one.width == other.width, one.height == other.height

  claim identical(best_look(one, probes, scale), best_look(other, probes, scale))

  prove every n in 0..probes.size + 1 {
    if best_look.given(one, probes, scale).reaches(n)
        and best_look.given(other, probes, scale).reaches(n) {
      identical(
        best_look.given(one, probes, scale).after(n).finder,
        best_look.given(other, probes, scale).after(n).finder,
      )
        and identical(
          best_look.given(one, probes, scale).after(n).best,
          best_look.given(other, probes, scale).after(n).best,
        )
        and best_look.given(one, probes, scale).after(n).needed
          == best_look.given(other, probes, scale).after(n).needed
    }
  }
}

proof fn same_scan(one: Layer, other: Layer, all: [Line], job: Size, share: Size) {
  require are_inside(all, one),
    are_inside(all, other),
    agree_on(one, other, all),
    job * share <= all.size

  claim scan(one, all, job, share) == scan(other, all, job, share)

  prove every n in 0..min(share, all.size - job * share) + 1 {
    if scan.given(one, all, job, share).reaches(n)
        and scan.given(other, all, job, share).reaches(n) {
      identical(
        scan.given(one, all, job, share).after(n).scanner,
        scan.given(other, all, job, share).after(n).scanner,
      )
    }
  }
}

proof fn alike_scans(one: Layer, other: Layer, all: [Line]) {
  require alike(one, other),
    are_inside(all, one),
    are_inside(all, other),
    all.size <= 2 * layer.max_side

  claim scan_all(one, all) == scan_all(other, all)

  spec share = share_of(all)
  alike_lines(one, other, all)
  prove every job in 0..all.size.ceil_div(share) {
    scan_jobs(one, all, share)[job] == scan_jobs(other, all, share)[job]
  } by {
    same_scan(one, other, all, job, share)
  }
}

pub proof fn alike_sweeps(one: Layer, other: Layer, depth: Depth, plan: Plan) {
  require alike(one, other)

  claim identical(Sweep.of(one, depth, plan), Sweep.of(other, depth, plan))

  prove every probes: List<Line> {
    if are_inside(probes, one) { has_stripes(one, probes) == has_stripes(other, probes) }
  } by {
    alike_lines(one, other, probes)
    same_stripes(one, other, probes)
  }

  prove every all: List<Line> {
    if are_inside(all, one) and all.size <= 2 * layer.max_side {
      scan_all(one, all) == scan_all(other, all)
    }
  } by {
    alike_scans(one, other, all)
  }
}

pub proof fn alike_sightings(found: Sweep, one: Layer, other: Layer) {
  require alike(one, other), found.is_of(one), found.is_of(other)

  claim identical(found.sighting(one), found.sighting(other))

  alike_lines(one, other, found.probes)
  same_look(one, other, found.probes, F64(1 << found.depth))
}

pub proof fn alike_profiles(found: Sweep, one: Layer, other: Layer, number: Int) {
  require alike(one, other), found.is_of(one), found.is_of(other)

  claim identical(found.profile(one, number), found.profile(other, number))

  alike_lines(one, other, found.lines)
  if found.lines.get(number) is some(line) {
    prove grays_along(line, one) == grays_along(line, other)
  }
}
