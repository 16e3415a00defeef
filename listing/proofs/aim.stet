// Why turning a list changes nothing that the aimed read goes by.

part of aim

pub proof fn same_when_turned(one: Layout, other: Layout, picture: Photo) {
  spec view = listing.view_of(picture)

  require one.view == view, other.view == view, one.is_in_view(), other.is_in_view()
  require listing.are_turned(
    :labels(one.numbered, one.unread),
    :labels(other.numbered, other.unread),
    picture,
  )

  claim one.is_empty() == other.is_empty()
  claim one.is_off_all() == other.is_off_all()
  claim every number: Number { one.stands_out(number) == other.stands_out(number) }

  prove every upright: Outline {
    every turned: Outline {
      if view.holds(upright) and view.holds(turned) and view.turns(upright, turned) {
        from_center(upright, view) == from_center(turned, view)
      }
    }
  } by {
    distance.same_when_turned(upright, turned, view)
  }

  prove every number: Number {
    every near: Int { one.is_alone(number, near) == other.is_alone(number, near) }
  }
}
