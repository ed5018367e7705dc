part of chains

spec fn Chains.is_mirror_of(self, other: Chains) -> Bool {
  (every tag: Text {
    @reached.get(tag)
      == other.reached.get(tag).map(reach => Reach { ..reach, at: mirror(reach.at) })
  })
    and @presences
      == other.presences.map(presence => Presence { ..presence, stay: mirror_stay(presence.stay) })
}

proof fn mirror_answers(
  register: [Stay],
  start: Moment,
  wanted: Wanted,
  asked: Wanted,
  fetched: [Stay],
) {
  require every stay: Stay {
    is_wanted(asked, stay) == is_wanted(wanted, mirror_stay(stay))
  }

  require answers(register, asked, fetched)
  claim answers(Course.back_to(start).view(register), wanted, Course.back_to(start).view(fetched))
}

// `seen` has each animal wherever the register has it from `start` on, at the opposite time.
spec fn is_reversed(seen: [Stay], register: [Stay], course: Course) -> Bool {
  course is not :forward and every tag: Text {
    every place_id: Int {
      every at: Moment {
        was_at(seen, tag, place_id, at)
          == (course.covers(mirror(at)) and was_at(register, tag, place_id, mirror(at)))
      }
    }
  }
}

// Each link of a chain has one at the opposite time in the reversed register, and the other way
// round.
proof fn mirror_keeps_links(
  seen: [Stay],
  register: [Stay],
  origin: Origin,
  tag: Text,
  at: Moment,
  links: Size,
) {
  require is_reversed(seen, register, origin.course)
  claim is_linked(register, origin, tag, at, links)
    == is_linked(seen, origin.as_forward(), tag, mirror(at), links)

  if links > 0 {
    mirror_keeps_links(seen, register, origin, tag, at, links - 1)
    prove every link: Link {
      if link.is_to(tag, register)
          and origin.course.covers(link.at)
          and at <= link.at
          and is_linked(register, origin, link.other, link.at, links - 1) {
        is_linked(seen, origin.as_forward(), tag, mirror(at), links)
      }
    } by {
      mirror_keeps_links(seen, register, origin, link.other, link.at, links - 1)
    }

    prove every link: Link {
      if link.is_to(tag, seen)
          and link.at <= mirror(at)
          and is_linked(seen, origin.as_forward(), link.other, link.at, links - 1) {
        is_linked(register, origin, tag, at, links)
      }
    } by {
      mirror_keeps_links(seen, register, origin, link.other, mirror(link.at), links - 1)
    }
  }
}

proof fn mirror_is_right(register: [Stay], origin: Origin, reversed: Chains, restored: Chains) {
  require origin.course is not :forward, restored.is_mirror_of(reversed)
  require reversed.are_right(origin.course.view(register), origin.as_forward())
  claim restored.are_right(register, origin)

  seen = origin.course.view(register)
  mirror_runs_forward(seen, register, origin, reversed, restored)
  mirror_has_the_linked(seen, register, origin, reversed, restored)
  mirror_has_their_positions(seen, register, origin, reversed, restored)
}

proof fn mirror_runs_forward(
  seen: [Stay],
  register: [Stay],
  origin: Origin,
  reversed: Chains,
  restored: Chains,
) {
  require is_reversed(seen, register, origin.course), restored.is_mirror_of(reversed)
  require runs_forward(seen, origin.as_forward(), reversed.reached)
  claim runs_forward(register, origin, restored.reached)
}

proof fn mirror_has_the_linked(
  seen: [Stay],
  register: [Stay],
  origin: Origin,
  reversed: Chains,
  restored: Chains,
) {
  require is_reversed(seen, register, origin.course), restored.is_mirror_of(reversed)
  require has_just_the_linked(seen, origin.as_forward(), reversed.reached)
  claim has_just_the_linked(register, origin, restored.reached)

  prove every tag: Text {
    every at: Moment {
      is_reached_by(reversed.reached, tag, mirror(at))
        == any links: Size { is_linked(register, origin, tag, at, links) }
    }
  } by {
    prove every links: Size {
      is_linked(register, origin, tag, at, links)
        == is_linked(seen, origin.as_forward(), tag, mirror(at), links)
    } by {
      mirror_keeps_links(seen, register, origin, tag, at, links)
    }
  }
}

proof fn mirror_has_their_positions(
  seen: [Stay],
  register: [Stay],
  origin: Origin,
  reversed: Chains,
  restored: Chains,
) {
  require is_reversed(seen, register, origin.course), restored.is_mirror_of(reversed)
  require has_just_their_positions(seen, origin.as_forward(), reversed.presences)
  claim has_just_their_positions(register, origin, restored.presences)

  prove every position: Position {
    position.is_in(restored.presences) == position.is_real(register, origin)
  } by {
    opposite = Position { ..position, at: mirror(position.at) }
    mirror_keeps_links(seen, register, origin, position.tag, position.at, position.links)
    prove position.is_in(restored.presences) == opposite.is_in(reversed.presences)
    prove position.is_real(register, origin) == opposite.is_real(seen, origin.as_forward())
  }
}
