// A chain that leads to an animal is one that leads from it when time is reversed.
part of chains

fn Origin.as_forward(self) -> Origin {
  Origin { tag: @tag, at: if @course is :forward { @at } else { mirror(@at) } }
}

// The register as a search on this course sees it.
spec fn Course.view(self, register: [Stay]) -> [Stay] {
  :back_to(start) = self else return register
  register.filter_map(stay => mirror_since(stay, start))
}

spec fn was_seen_in(register: [Stay]) -> Bool {
  every look(_, wanted, _) returned stays { answers(register, wanted, stays) }
}

fn look<E>(course: Course, wanted: Wanted, fetch: fn(Wanted) -> List<Stay> fails E) -> List<Stay>
    fails E {
  claim every register: List<Stay> {
    if succeeds and was_fetched_from(register) { answers(course.view(register), wanted, result) }
  }

  :back_to(start) = course else return ask(wanted, fetch)
  asked = mirror_wanted(wanted)
  fetched = ask(asked, fetch)
  prove every register: List<Stay> {
    if answers(register, asked, fetched) {
      answers(course.view(register), wanted, course.view(fetched))
    }
  } by {
    mirror_answers(register, start, wanted, asked, fetched)
  }

  fetched.filter_map(stay => mirror_since(stay, start))
}

fn mirror_since(stay: Stay, start: Moment) -> Stay? { stay.since(start).map(mirror_stay) }

fn mirror_chains(take found: Chains) -> Chains {
  claim result.is_mirror_of(old found)

  for _, edit reach in found.reached { reach.at = mirror(reach.at) }
  for edit presence in found.presences { presence.stay = mirror_stay(presence.stay) }

  found
}

fn mirror(at: Moment) -> Moment {
  claim result.micros() == -at.micros()

  Moment.epoch() - (at - Moment.epoch())
}

fn mirror_stay(stay: Stay) -> Stay {
  Stay { ..stay, starts_at: mirror(stay.ends_at), ends_at: mirror(stay.starts_at) }
}

fn mirror_wanted(wanted: Wanted) -> Wanted {
  claim every stay: Stay {
    is_wanted(result, stay) == is_wanted(wanted, mirror_stay(stay))
  }

  :during(windows) = wanted else return wanted
  :during(windows.map(window => {
    Window { ..window, starts_at: mirror(window.ends_at), ends_at: mirror(window.starts_at) }
  }))
}
