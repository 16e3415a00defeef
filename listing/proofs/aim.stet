// Why a list that has turned with its photo gives the same aimed read.

part of aim

pub proof fn same_when_turned(
  numbered: List<ReadLabel>,
  unread: List<UnreadLabel>,
  twins: List<ReadLabel>,
  other_unread: List<UnreadLabel>,
  picture: Photo,
) {
  spec view = listing.view_of(picture)

  require are_in_view(numbered, unread, view), are_in_view(twins, other_unread, view)
  require listing.are_turned(:labels(numbered, unread), :labels(twins, other_unread), picture)
  require choose(numbered, unread, view) returns _, choose(twins, other_unread, view) returns _

  claim choose(numbered, unread, view) == choose(twins, other_unread, view)
  claim is_off_all(numbered, unread, view) == is_off_all(twins, other_unread, view)

  prove every one: Outline {
    every other: Outline {
      if view.holds(one) and view.holds(other) and view.turns(one, other) {
        from_center(one, view) == from_center(other, view)
      }
    }
  } by {
    distance.same_when_turned(one, other, view)
  }

  prove identical(unread_targets(unread, view), unread_targets(other_unread, view))
  prove every at in 0..numbered.size {
    identical(label_targets(numbered[at], view), label_targets(twins[at], view))
  }

  prove identical(read_targets(numbered, view), read_targets(twins, view))
}
