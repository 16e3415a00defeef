// Why a photo that's read as turned gives what its upside-down twin does.

part of survey

proof fn alike_each(one: Layer, other: Layer, all: [Plan], depth: Depth) {
  require alike(one, other)

  claim identical(sweep_each(one, all, depth), sweep_each(other, all, depth))

  prove every at in 0..all.size {
    identical(try_each(one, all, depth)[at], try_each(other, all, depth)[at])
  } by {
    sweep.alike_sweeps(one, other, depth, all[at])
  }
}

proof fn alike_both(one: Layer, other: Layer, measured: Measured, depth: Depth) {
  require alike(one, other), not one.is_halved, depth < 32

  claim identical(sweep_both(one, measured, depth), sweep_both(other, measured, depth))

  layer.alike_halves(one, other)
  prove every all: List<Plan> {
    identical(sweep_each(one, all, depth), sweep_each(other, all, depth))
  } by {
    alike_each(one, other, all, depth)
  }

  // The same goes for their halvings.
  prove every all: List<Plan> {
    identical(sweep_each(one.halved(), all, depth + 1), sweep_each(other.halved(), all, depth + 1))
  } by {
    alike_each(one.halved(), other.halved(), all, depth + 1)
  }
}

pub spec fn are_twins(picture: Photo, twin: Photo) -> Bool {
  twin.width == picture.width
    and twin.height == picture.height
    and twin.pixels == picture.pixels.reversed()
}

// Whether the first is a survey of a photo as turned, and the other is the same of its twin.
spec fn are_turned(one: Survey, other: Survey) -> Bool {
  one.is_turned
    and not other.is_turned
    and identical(one.sweeps, other.sweeps)
    and one.quarters == other.quarters
}

proof fn turned_survey(picture: Photo, twin: Photo) {
  require are_twins(picture, twin)

  claim are_turned(survey_as(picture, true), survey_as(twin, false))

  if has_room(picture.width, picture.height) {
    spec (one, other) = (Layer.of(picture, true), Layer.of(twin))

    // The layers show the same, so they have the same tiles, and then the same sweeps.
    layer.turned_is_alike(picture, twin)
    tiles.alike_measures(one, other)
    prove every measured: Measured {
      identical(sweep_both(one, measured, 0), sweep_both(other, measured, 0))
    } by {
      alike_both(one, other, measured, 0)
    }
  }
}

proof fn turned_scales(one: Survey, other: Survey, picture: Photo, twin: Photo, depth: Int) {
  require are_twins(picture, twin), are_turned(one, other)

  claim (one.at_depth(picture, depth) is none) == (other.at_depth(twin, depth) is none)
  claim if one.at_depth(picture, depth) is some(turned)
      and other.at_depth(twin, depth) is some(upright) {
    alike(turned, upright)
  }

  if max(picture.width, picture.height) <= max_side {
    layer.alike_halves(Layer.of(picture, true), Layer.of(twin))
  }
}

proof fn turned_sighting(one: Survey, other: Survey, picture: Photo, twin: Photo, at: Size) {
  require are_twins(picture, twin),
    are_turned(one, other),
    one.is_of(picture),
    other.is_of(twin),
    at < one.sweeps.size

  claim identical(one.sighting(picture, at), other.sighting(twin, at))

  spec found = one.sweeps[at]
  turned_scales(one, other, picture, twin, found.depth)
  if one.at_depth(picture, found.depth) is some(turned)
      and other.at_depth(twin, found.depth) is some(upright) {
    sweep.alike_sightings(found, turned, upright)
  }
}

proof fn turned_brightness(one: Survey, other: Survey, picture: Photo, twin: Photo) {
  require are_twins(picture, twin), are_turned(one, other)

  claim one.brightness(picture) == other.brightness(twin)

  spec depth = 2 * one.quarters.size - 1
  turned_scales(one, other, picture, twin, depth)
  if one.at_depth(picture, depth) is some(turned) and other.at_depth(twin, depth) is some(upright) {
    layer.alike_renders(turned, upright)
  }
}

pub proof fn turned_description(one: Survey, other: Survey, picture: Photo, twin: Photo) {
  require are_twins(picture, twin), are_turned(one, other), one.is_of(picture), other.is_of(twin)

  claim identical(one.describe(picture), other.describe(twin))

  turned_brightness(one, other, picture, twin)
  prove every at in 0..one.sweeps.size {
    identical(one.sightings(picture)[at], other.sightings(twin)[at])
  } by {
    turned_sighting(one, other, picture, twin, at)
  }
}

// The twin that's picked is surveyed as it is, and the other as turned.
pub proof fn twins_survey_alike(picture: Photo, twin: Photo) {
  require are_twins(picture, twin), photo.needs_turning(picture), not photo.needs_turning(twin)
  require survey(picture) returns _, survey(twin) returns _

  claim identical(survey(picture).sweeps, survey(twin).sweeps)
  claim identical(survey(picture).describe(picture), survey(twin).describe(twin))

  turned_survey(picture, twin)
  turned_description(survey(picture), survey(twin), picture, twin)
}

// Whether they're surveys of a photo and of its twin, which saw the same.
pub spec fn see_alike(one: Survey, other: Survey, picture: Photo, twin: Photo) -> Bool {
  are_twins(picture, twin) and are_turned(one, other) and one.is_of(picture) and other.is_of(twin)
}

pub proof fn twins_see_alike(picture: Photo, twin: Photo) {
  require are_twins(picture, twin), photo.needs_turning(picture), not photo.needs_turning(twin)
  require survey(picture) returns _, survey(twin) returns _

  claim see_alike(survey(picture), survey(twin), picture, twin)

  turned_survey(picture, twin)
}

pub proof fn turned_profile(
  one: Survey,
  other: Survey,
  picture: Photo,
  twin: Photo,
  at: Size,
  line: Int,
) {
  require see_alike(one, other, picture, twin)

  claim identical(one.profile(picture, at, line), other.profile(twin, at, line))

  if one.sweeps.get(at) is some(found) {
    turned_scales(one, other, picture, twin, found.depth)
    if one.at_depth(picture, found.depth) is some(turned)
        and other.at_depth(twin, found.depth) is some(upright) {
      sweep.alike_profiles(found, turned, upright, line)
    }
  }
}

pub proof fn turned_track(one: Survey, other: Survey, picture: Photo, twin: Photo, course: Course) {
  require see_alike(one, other, picture, twin)
  require one.follow(picture, course) returns _, other.follow(twin, course) returns _

  claim identical(one.follow(picture, course), other.follow(twin, course))

  spec depth = course.depth()
  turned_scales(one, other, picture, twin, depth)
  if one.at_depth(picture, depth) is some(turned) and other.at_depth(twin, depth) is some(upright) {
    tracks.alike_tracks(turned, upright, course)
  }
}

proof fn turned_stripes_at(one: Survey, other: Survey, picture: Photo, twin: Photo, depth: Depth) {
  require see_alike(one, other, picture, twin)
  require one.stripes_at(picture, depth) returns _, other.stripes_at(twin, depth) returns _

  claim identical(one.stripes_at(picture, depth), other.stripes_at(twin, depth))

  turned_scales(one, other, picture, twin, depth)
  if one.at_depth(picture, depth) is some(turned) and other.at_depth(twin, depth) is some(upright) {
    center.alike_stripes(turned, upright, center_of(picture), F64(1 << depth))
  }
}

pub proof fn turned_stripes(one: Survey, other: Survey, picture: Photo, twin: Photo) {
  require see_alike(one, other, picture, twin)
  require one.center_stripes(picture) returns _, other.center_stripes(twin) returns _

  claim identical(one.center_stripes(picture), other.center_stripes(twin))

  prove every depth in 0..2 * max_quarters {
    identical(one.stripes_by_depth(picture)[depth], other.stripes_by_depth(twin)[depth])
  } by {
    turned_stripes_at(one, other, picture, twin, depth)
  }
}

proof fn turned_sweep(
  one: Survey,
  other: Survey,
  picture: Photo,
  twin: Photo,
  depth: Depth,
  plan: Plan,
) {
  require are_twins(picture, twin), are_turned(one, other)

  claim identical(one.try_one(picture, depth, plan), other.try_one(twin, depth, plan))

  turned_scales(one, other, picture, twin, depth)
  if one.at_depth(picture, depth) is some(turned) and other.at_depth(twin, depth) is some(upright) {
    sweep.alike_sweeps(turned, upright, depth, plan)
  }
}

proof fn turned_sweeps(
  one: Survey,
  other: Survey,
  picture: Photo,
  twin: Photo,
  all: [(Depth, Plan)],
) {
  require are_twins(picture, twin), are_turned(one, other)

  claim identical(one.sweep_more(picture, all), other.sweep_more(twin, all))

  prove every at in 0..all.size {
    identical(one.try_more(picture, all)[at], other.try_more(twin, all)[at])
  } by {
    turned_sweep(one, other, picture, twin, all[at].0, all[at].1)
  }
}

pub proof fn still_see_alike(
  one: Survey,
  other: Survey,
  picture: Photo,
  twin: Photo,
  all: [(Depth, Plan)],
) {
  require see_alike(one, other, picture, twin)

  claim see_alike(one.with_sweeps(picture, all), other.with_sweeps(twin, all), picture, twin)

  turned_sweeps(one, other, picture, twin, all)
}
