// Small registers for tests, and a slow model of tracing that's written from the spec's words.
import random
import ./chains { Wanted }
import ./stays { Stay }
import ./tracing { TracedPlace, Urgency }

pub fn hour(n: Int) -> Moment { Moment.from_seconds(1_800_000_000) + 1h * n }

pub fn stay_at(tag: Str, place_id: Int, from: Int, to: Int) -> Stay {
  Stay { tag, place_id, starts_at: hour(from), ends_at: hour(to) }
}

// Returns no more than was asked for, so a search that asks for too little is caught.
pub fn look_up(register: [Stay], wanted: Wanted) -> List<Stay> {
  register.filter(stay => match wanted {
    :of_animals(tags) => tags.has(stay.tag)
    :during(windows) => windows.any(window => {
      window.place_id == stay.place_id
        and window.starts_at <= stay.ends_at
        and stay.starts_at <= window.ends_at
    })
  })
}

pub const last_hour = 24

// Eight animals, A0 to A7, at places 1 to 5. Ties are common, and an animal may be in two places.
pub fn drawn_register(seed: Int) -> List<Stay> {
  var rng = random.new(seed)
  List.filled_by(rng.below(50), _ => {
    from = rng.below(last_hour)
    stay_at("A{rng.below(8)}", 1 + rng.below(5), from, min(from + rng.below(9), last_hour))
  })
}

// A reached animal's being at a place in one hour, and the fewest links that reach it by then.
pub data Mark { tag: Text, place_id: Int, at: Moment, links: Int }

// Goes through the hours in the order given. In each, whoever is beside a reached animal is
// reached.
pub fn model(register: [Stay], sick_tag: Str, hours: [Int]) -> List<Mark> {
  var links = Map<Text, Int>(), marks = List<Mark>()
  links[sick_tag] = 0
  for n in hours {
    present = register.filter(stay => stay.starts_at <= hour(n) <= stay.ends_at)
    for _ in present {
      for giver in present {
        count = copy (links.get(giver.tag) else continue)
        for taker in present.filter(stay => stay.place_id == giver.place_id) {
          links[taker.tag] = min(links.get(taker.tag) else Int.max_value(), count + 1)
        }
      }
    }

    for stay in present {
      count = links.get(stay.tag) else continue
      marks.push(Mark { tag: stay.tag, place_id: stay.place_id, at: hour(n), links: count })
    }
  }

  marks
}

pub fn hours(from: Int, to: Int) -> List<Int> { List.filled_by(to - from + 1, n => from + n) }

pub fn times(marks: [Mark]) -> List<Moment> { marks.map(mark => mark.at) }

fn model_place(place_id: Int, forward: [Mark], backward: [Mark]) -> TracedPlace? {
  exposed = forward.filter(mark => mark.place_id == place_id)
  sources = backward.filter(mark => mark.place_id == place_id)
  steps = try (exposed.map(mark => mark.links) + sources.map(mark => mark.links + 1)).min()
  TracedPlace {
    place_id,
    urgency: [Urgency.critical, :high, :medium].get(steps) else :low,
    earliest_contact: try times(exposed + sources).min(),
    exposed_from: times(exposed).min(),
    source_from: times(sources).min(),
    animals: Set.of((exposed + sources).map(mark => copy mark.tag)).size,
  }
}

// Those of these places that have a mark, most urgent first.
pub fn model_list(place_ids: [Int], forward: [Mark], backward: [Mark]) -> List<TracedPlace> {
  places = place_ids.filter_map(place_id => model_place(place_id, forward, backward))
  [Urgency.critical, :high, :medium, :low].flat_map(level => {
    places.filter(place => place.urgency == level).sorted_by(place => place.earliest_contact)
  })
}
