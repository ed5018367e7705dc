import ./herds { Mark, drawn_register, hour, hours, last_hour, look_up, model, stay_at }

fn trace_a0(register: [Stay], sources_from: Int, infectious_from: Int, found_at: Int) -> Trace {
  sick = SickAnimal {
    tag: "A0",
    sources_from: hour(sources_from),
    infectious_from: hour(infectious_from),
    found_at: hour(found_at),
  }

  of(sick, wanted => look_up(register, wanted))
}

test "a source's earlier places are traced, and its later ones aren't" {
  register = [
    stay_at("B", 1, 0, 3),
    stay_at("B", 2, 4, 6),
    stay_at("A0", 2, 5, 7),
    stay_at("B", 3, 7, 20),
    stay_at("A0", 4, 8, 20),
  ]
  found = trace_a0(register, 1, 10, 12)
  expect found.places.map(place => (place.place_id, place.urgency, place.earliest_contact))
    == [(4, :critical, hour(8)), (2, :high, hour(4)), (1, :medium, hour(1))]
  expect found.animals["B"].exposure is none and found.animals["B"].source?.at == hour(6)
}

test "an animal that many chains reach, in both directions, is counted once" {
  register = ["A0", "B", "C"].flat_map(tag => [stay_at(tag, 1, 0, 3), stay_at(tag, 1, 6, 9)])
  found = trace_a0(register, 0, 1, 8)
  expect found.animals.size == 3 and found.places.map(place => place.animals) == [3]
}

fn times(marks: [Mark]) -> List<Moment> { marks.map(mark => mark.at) }

fn model_place(place_id: Int, forward: [Mark], backward: [Mark]) -> TracedPlace? {
  exposed = forward.filter(mark => mark.place_id == place_id)
  sources = backward.filter(mark => mark.place_id == place_id)
  steps = try (exposed.map(mark => mark.links) + sources.map(mark => mark.links + 1)).min()
  TracedPlace {
    place_id,
    urgency: [Urgency.critical, :high, :medium].get(steps) else :low,
    earliest_contact: try times(exposed + sources).min(),
    exposed_from: times(exposed).min(),
    source_from: times(sources).min(),
    animals: Set.of((exposed + sources).map(mark => copy mark.tag)).size,
  }
}

test "the places, their order and the animals agree with the model" {
  for seed in 0..300 {
    register = drawn_register(seed)
    (sources_from, infectious_from, found_at) = (seed % 5, 4 + seed % 7, 10 + seed % 11)
    forward = model(register, "A0", hours(infectious_from, last_hour))
    backward = model(register, "A0", hours(sources_from, found_at).reversed())
    places = [1, 2, 3, 4, 5].filter_map(place_id => model_place(place_id, forward, backward))

    found = trace_a0(register, sources_from, infectious_from, found_at)
    expect found.places == [Urgency.critical, :high, :medium, :low].flat_map(level => {
      places.filter(place => place.urgency == level).sorted_by(place => place.earliest_contact)
    })

    for n in 1..8 {
      tag = "A{n}"
      first = times(forward.filter(mark => mark.tag == tag)).min()
      last = times(backward.filter(mark => mark.tag == tag)).max()
      expect found.animals.has(tag) == (first is not none or last is not none)
      if found.animals.get(tag) is some(animal) {
        expect animal.exposure?.at == first and animal.source?.at == last
      }
    }
  }
}
