// Why a track only depends on what its layer shows.

part of tracks

pub proof fn alike_tracks(one: Layer, other: Layer, course: Course) {
  require alike(one, other), follow(one, course) returns _, follow(other, course) returns _

  claim identical(follow(one, course), follow(other, course))

  prove every line: Line {
    if line.is_inside(one.width, one.height) {
      every at in 0..line.count {
        level_at(one, line.x, line.y, at) == level_at(other, line.x, line.y, at)
      }
    }
  } by {
    levels.alike_levels(one, other, line)
  }

  prove every n in 0..max_steps + 1 {
    if follow.given(one, course).reaches(n) and follow.given(other, course).reaches(n) {
      identical(
        follow.given(one, course).after(n).track,
        follow.given(other, course).after(n).track,
      )
    }
  }
}
