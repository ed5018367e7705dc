// Works out where each place's cattle met the disease, which its notice gives as its `contact`.
part of tracing

// The last link of an animal's chain from the sick one.
pub data Exposure { tag: Text, at: Moment, place_id: Int }

// For each place, the first exposure elsewhere of any animal that was there at its `exposed_from`.
fn exposures_of(places: [TracedPlace], forward: Chains) -> Map<Int, Exposure> {
  exposed_from = Map.of(places, place => (place.place_id, place.exposed_from))
  var first = Map<Int, Exposure>()
  for presence in forward.presences {
    // A presence starts once its animal has been exposed, and none starts before `exposed_from`.
    stay = presence.stay
    if exposed_from.get(stay.place_id) != some(some(stay.starts_at)) { continue }

    own = exposure_elsewhere(forward.reached, stay) else continue
    if first.get(stay.place_id) is some(known)
        and (known.at, known.tag[..]) <= (own.at, own.tag[..]) {
      continue
    }

    first[stay.place_id] = own
  }

  first
}

// It's none for the sick animal, and for one that was exposed at this stay's own place.
fn exposure_elsewhere(reached: Map<Text, Contact>, stay: Stay) -> Exposure? {
  contact = try reached.get(stay.tag)
  via = try contact.via
  if via.place_id == stay.place_id { return none }
  Exposure { tag: stay.tag, at: contact.at, place_id: via.place_id }
}
