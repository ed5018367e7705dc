part of vets

spec fn are_latest_of(cleared: Clearances, visits: [Visit]) -> Bool {
  (every tag, before in cleared {
    any visit in visits { visit.tags.has(tag) and visit.clear_before == before }
  })
    and every visit in visits {
      every tag in visit.tags {
        if visit.clear_before is some(before) { cleared.get(tag) is some(last) and before <= last }
      }
    }
}

spec fn is_raised_or_added(
  place: TracedPlace,
  traced: [TracedPlace],
  infected: Map<Int, Moment>,
) -> Bool {
  (any own in traced { place == raised(own, infected) })
    or (infected.get(place.place_id) is some(at)
      and place == TracedPlace.unreached(place.place_id, :critical, at)
      and every own in traced { own.place_id != place.place_id })
}

spec fn Visit.is_last_clear_at(self, place_id: Int, visits: [Visit]) -> Bool {
  @place_id == place_id and @clear_before is some(last) and every other in visits {
    if other.place_id == place_id and other.clear_before is some(before) { before <= last }
  }
}

spec fn Visit.is_asked_about(self, wanted: Wanted) -> Bool {
  wanted is :during(windows) and any window in windows {
    window.place_id == @place_id
      and @clear_before == window.starts_at
      and window.ends_at == stays.no_end
  }
}
