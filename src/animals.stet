// Shows an officer the animals that a case has traced: how each is linked, and where it went.
import error
import format
import json { Json }
import sql { Row }
import server/db { Page, Tx }
import server/http
import server/owned
import server/verbs { Verbs }
import ./access { Officer }
import ./animal_links { AnimalLinks }
import ./cases { Standing }
import ./codes { Code }
import ./findings { Finding }
import ./register

pub fn add_routes(edit router: http.Router<Text>) {
  router.query("GET /cases/:id/animals", list_animals)
  router.query("GET /cases/:id/animals/:tag", show_chains)
}

// `left_at` is set if the animal has left its last place, and nobody has reported where it went.
data Animal is Json, Row { links: format.Flat<AnimalLinks>, last_place_id: Int?, left_at: Moment? }
data Animals is Json { page: format.Flat<Page<Animal>>, standing: format.Flat<Standing> }
data Filter is http.Query { last_place_id: Int? = none }

fn list_animals(
  officer: Officer,
  edit tx: Tx,
  id: Int,
  filter: Filter,
  paging: owned.Wanted<1000>,
) -> Animals {
  // A sick animal that hasn't moved is shown where it was found, and never as having left.
  claim if succeeds {
    any finding_of(_, _, case_id) returned sick {
      any register.history_of(_, tag) returned history {
        case_id == id and tag == sick.tag and every animal in result.page.value.items {
          if animal.links.value.tag == sick.tag and sick.is_unmoved(history) {
            animal.last_place_id == sick.place_id and animal.left_at is none
          }
        }
      }
    }
  }

  // The sick animal is where it was found until it moves. Only this case knows that place, so the
  // register, which all cases share, doesn't have it.
  sick = finding_of(edit tx, officer, id)
  is_where_found = not sick.has_moved_since(register.history_of(edit tx, sick.tag))

  var rows = as_reported(officer, id)
  if filter.last_place_id is some(place_id) {
    rows = rows.where("""
      {place_id} = case when {is_where_found} and tag = {sick.tag} then {sick.place_id}
        else last_place_id end
      """)
  }

  var page = tx.page<Animal>(rows, "tag", paging.page())
  for edit animal in page.items {
    if is_where_found and animal.links.value.tag == sick.tag {
      (animal.last_place_id, animal.left_at) = (sick.place_id, none)
    }
  }

  Animals { page: format.Flat(page), standing: format.Flat(cases.standing(edit tx, officer, id)) }
}

fn finding_of(edit tx: Tx, officer: Officer, case_id: Int) -> Finding {
  error.found(tx.one<Finding>("select * from {access.cases(officer)} where id = {case_id}"))
}

// A case's animals, each with the last place that its reports give it.
fn as_reported(officer: Officer, case_id: Int) -> sql.Rows<Animal> {
  """
    select traced_animal.*, last_place.place_id as last_place_id, last_place.left_at
    from {access.traced_animals(officer)}
    left join {access.last_places(officer)} on last_place.tag = traced_animal.tag
    where case_id = {case_id}
    """
}

data Link is Json { from: Text, to: Text, place_id: Int, at: Moment }

// Each is in time order. One is left out if the animal wasn't traced in that direction.
data Chains is Json {
  from_sick: List<Link>?,
  to_sick: List<Link>?,
  standing: format.Flat<Standing>,
}

fn show_chains(officer: Officer, edit tx: Tx, id: Int, tag: Code) -> Chains {
  rows = access.traced_animals(officer).where("case_id = {id}")
  animal = error.found(tx.find<AnimalLinks>(rows, tag))
  from_sick = walk(edit tx, rows, animal, link_in).reversed()
  to_sick = walk(edit tx, rows, animal, link_out)
  Chains {
    from_sick: if animal.exposed_at is none { none } else { from_sick },
    to_sick: if animal.source_at is none { none } else { to_sick },
    standing: format.Flat(cases.standing(edit tx, officer, id)),
  }
}

fn link_in(animal: AnimalLinks) -> Link? {
  Link {
    from: try animal.exposed_by,
    to: animal.tag,
    place_id: try animal.exposed_place_id,
    at: try animal.exposed_at,
  }
}

fn link_out(animal: AnimalLinks) -> Link? {
  Link {
    from: animal.tag,
    to: try animal.source_to,
    place_id: try animal.source_place_id,
    at: try animal.source_at,
  }
}

// Follows one kind of link until it comes to the sick animal, which has none.
fn walk(
  edit tx: Tx,
  rows: sql.Rows<access.TracedAnimals>,
  take animal: AnimalLinks,
  link_of: fn(AnimalLinks) -> Link?,
) -> List<Link> {
  var links = List<Link>()
  while link_of(animal) is some(link) {
    other = if link.to == animal.tag { link.from } else { link.to }
    animal = tx.find<AnimalLinks>(rows, other) else panic("both ends of a link are saved together")
    links.push(link)
  }

  links
}
