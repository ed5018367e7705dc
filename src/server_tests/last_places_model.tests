// Holds each case's last places to a model, on drawn reports, withdrawals and cases.
import time
import /src/main { with_server }
import /src/stays { Movement }
import ./helpers/replies { ListedAnimal, all_shown_of, listed_animals, still_at, traced }
import ./helpers/scenes { Site, feb, feb_case, home_buyer_and_yard, officer, open_case }

with main

// With so few of each, ties are common, and gaps fall on a day and past it.
type Beast = steer | mate
type SiteIndex = Int where 0 <= it <= 2
type Day = Int where 11 <= it <= 13

data Finding { beast: Beast, site: SiteIndex, day: Day }
data Move { beast: Beast, site: SiteIndex, movement: Movement, day: Day }
type Step = report(Move) | withdraw_latest | open(Finding)
type Steps = List<Step> where it.size <= 8

fn Beast.tag(self) -> Text { @name.upper_ascii() }

// Where a case should list an animal, given the reports that haven't been withdrawn.
fn model_listed(tag: Str, found: Finding, reports: [Move], sites: [Site]) -> ListedAnimal {
  own = reports.filter(move => move.beast.tag() == tag)
  has_moved = own.any(move => move.day > found.day)
    or own.has(Move { beast: found.beast, site: found.site, movement: :left, day: found.day })
  if tag == found.beast.tag() and not has_moved { return still_at(tag, sites[found.site]) }

  // Its reports decide. stays.tests checks the stays that they give.
  sightings = own.map(move => stays.Sighting {
    place_id: sites[move.site].id,
    is_property: move.site != 2,
    movement: move.movement,
    at: time.parse(feb(move.day)) else panic("a Day is in February"),
  })

  all = stays.of_animal(tag, sightings, :reported)
  in_a_herd = all.filter(stay => stay.ends_at == stays.no_end and stay.place_id != sites[2].id)
  last = (if in_a_herd.is_empty() { all } else { in_a_herd }).max_by(
    stay => (stay.ends_at, stay.starts_at, -stay.place_id)
  ) else panic("only a report can bring another animal into a case")
  left_at = if last.ends_at == stays.no_end { none } else { some(last.ends_at) }
  ListedAnimal { tag, last_place_id: last.place_id, left_at }
}

test "each case lists its animals where the model has them, and opening one changes no other" (
  first: Finding,
  steps: Steps,
) {
  set_time_limit(5m)
  with_server(() => {
    (home, buyer, yard) = home_buyer_and_yard()
    sites = [home, buyer, yard]
    var cases = Map<Int, Finding>(), reports = Map<Int, Move>()
    for step in [Step.open(first)] + steps {
      match step {
        :report(move) => {
          reply = sites[move.site].report(move.movement.name, feb(move.day), [move.beast.tag()])
          clashes = reports.any((_, other) => {
            other != move and Move { ..other, movement: move.movement } == move
          })

          expect reply.status() == if clashes { 409 } else { 201 }
          if not clashes { reports[reply.int_at("id")] = move }
        }
        :withdraw_latest => if reports.keys().max() is some(id) {
          expect officer().delete("/reports/{id}").status() == 204
          _ = reports.swap_remove(id)
        }
        :open(found) => {
          before = cases.map((id, _) => all_shown_of(id))
          id = open_case(feb_case(found.beast.tag(), sites[found.site].id, 1, 5, found.day))
          _ = traced(id)
          expect cases.map((other, _) => all_shown_of(other)) == before
          cases[id] = found
        }
      }

      for id, found in cases {
        animals = listed_animals(id, sites)
        expect animals.count(animal => animal.tag == found.beast.tag()) == 1
        expect animals
          == animals.map(animal => model_listed(animal.tag, found, reports.values(), sites))
      }
    }
  })
}
