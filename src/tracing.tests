import ./herds {
  drawn_register, hour, hours, last_hour, look_up, model, model_list, stay_at, times,
}

fn trace_a0(register: [Stay], sources_from: Int, infectious_from: Int, found_at: Int) -> Trace {
  sick = SickAnimal {
    tag: "A0",
    sources_from: hour(sources_from),
    infectious_from: hour(infectious_from),
    found_at: hour(found_at),
  }

  of(sick, wanted => look_up(register, wanted))
}

test "a source's earlier places are traced, and its later ones aren't" {
  register = [
    stay_at("B", 1, 0, 3),
    stay_at("B", 2, 4, 6),
    stay_at("A0", 2, 5, 7),
    stay_at("B", 3, 7, 20),
    stay_at("A0", 4, 8, 20),
  ]
  found = trace_a0(register, 1, 10, 12)
  expect found.places.map(place => (place.place_id, place.urgency, place.earliest_contact))
    == [(4, :critical, hour(8)), (2, :high, hour(4)), (1, :medium, hour(1))]
  expect found.animals["B"].exposure is none and found.animals["B"].source?.at == hour(6)
}

test "an animal that many chains reach, in both directions, is counted once" {
  register = ["A0", "B", "C"].flat_map(tag => [stay_at(tag, 1, 0, 3), stay_at(tag, 1, 6, 9)])
  found = trace_a0(register, 0, 1, 8)
  expect found.animals.size == 3 and found.places.map(place => place.animals) == [3]
}

test "the places, their order and the animals agree with the model" {
  for seed in 0..300 {
    register = drawn_register(seed)
    (sources_from, infectious_from, found_at) = (seed % 5, 4 + seed % 7, 10 + seed % 11)
    forward = model(register, "A0", hours(infectious_from, last_hour))
    backward = model(register, "A0", hours(sources_from, found_at).reversed())

    found = trace_a0(register, sources_from, infectious_from, found_at)
    expect found.places == model_list([1, 2, 3, 4, 5], forward, backward)

    for n in 1..8 {
      tag = "A{n}"
      first = times(forward.filter(mark => mark.tag == tag)).min()
      last = times(backward.filter(mark => mark.tag == tag)).max()
      expect found.animals.has(tag) == (first is not none or last is not none)
      if found.animals.get(tag) is some(animal) {
        expect animal.exposure?.at == first and animal.source?.at == last
      }
    }
  }
}

// ## Where a place's cattle met the disease

fn contact(tag: Str, at: Int, place_id: Int) -> Contact { Contact { tag, at: hour(at), place_id } }

// A0 is at place 1 and then at 2, and may be at both in the 4th hour.
fn contact_at_9(others: [Stay]) -> Contact? {
  trace_a0([stay_at("A0", 1, 0, 4), stay_at("A0", 2, 4, 8)] + others, 0, 0, 8).contacts.get(9)
}

test "of the animals that reach a place first, the earliest exposed counts, and then the first tag" {
  at_9 = ["C", "B", "D"].map(tag => stay_at(tag, 9, 10, 20))
  met = [stay_at("C", 1, 3, 3), stay_at("B", 2, 5, 6)]
  expect contact_at_9(at_9 + met) == contact("C", 3, 1)
  expect contact_at_9(at_9 + met + [stay_at("B", 9, 9, 9)]) == contact("B", 5, 2)

  tied = at_9 + [stay_at("D", 1, 4, 4), stay_at("B", 2, 4, 4), stay_at("C", 1, 4, 4)]
  expect contact_at_9(tied) == contact("B", 4, 2)
  expect contact_at_9(tied.reversed()) == contact("B", 4, 2)
}

test "neither the sick animal nor one that's exposed at the place itself brings it a contact" {
  sick_first = [stay_at("A0", 9, 10, 20), stay_at("B", 9, 0, 20), stay_at("C", 1, 1, 2)]
  expect contact_at_9(sick_first + [stay_at("C", 9, 11, 20)]) is none
  expect contact_at_9(sick_first + [stay_at("C", 9, 10, 20)]) == contact("C", 1, 1)
}

test "a contact is the link that the animal's chain ends with, though a shorter one comes later" {
  register = [
    stay_at("B", 1, 0, 1),
    stay_at("B", 3, 2, 3),
    stay_at("C", 3, 2, 3),
    stay_at("C", 2, 6, 7),
    stay_at("C", 9, 10, 20),
  ]
  expect contact_at_9(register) == contact("C", 2, 3)
}
