// Saves a case's trace in place of its last one: its animals, its list, and how far it has got.
import sql { Row }
import server/db { Tx }
import ./access
import ./animal_links { AnimalLinks, links_of }
import ./case_traces { Case, Traced }
import ./tracing { Contact, TracedAnimal }
import ./vets { Listed }

pub fn save(edit tx: Tx, found: Case?, traced: Traced) {
  // What was traced is saved whole, and under this case's id alone.
  claim before save_animals(_, case_id, animals) {
    found?.id == case_id and identical(animals, traced.animals)
  }

  claim before save_list(_, own, list, contacts) {
    found?.id == own.id and list == traced.list and identical(contacts, traced.contacts)
  }

  claim before db.Tx.must_change(_, _) { save_animals returned _ and save_list returned _ }

  case = found else panic("a case is never deleted")
  if case.closed_at is not none { return }

  save_animals(edit tx, case.id, traced.animals)
  revision = save_list(edit tx, case, traced.list, traced.contacts)
  tx.must_change("""
    update {access.results().cases}
    set revision = {revision}, traced_edition = {traced.edition}, traced_at = {traced.at},
      traced_visit_edition = {traced.visit_edition}, animals = {traced.animals.size}
    where id = {case.id}
    """)
}

data Listing is Row {
  case_id: Int,
  rank: Int,
  listed: Listed,
  added_in_revision: Int,
  contact_at: Moment?,
  contact_place_id: Int?,
}

// Returns the list's revision, which only goes up if the list has changed. Only notices show the
// contacts, so those don't count.
fn save_list(edit tx: Tx, case: Case, list: [Listed], contacts: Map<Int, Contact>) -> Int {
  listings = access.results().listings
  before = tx.all<Listing>("select * from {listings} where case_id = {case.id} order by rank")
  is_same = case.revision > 0 and before.map(listing => listing.listed) == list
  revision = if is_same { case.revision } else { case.revision + 1 }

  added_in = Map.of(before, listing => (listing.listed.place.place_id, listing.added_in_revision))
  after = List.filled_by(list.size, rank => {
    place_id = list[rank].place.place_id
    Listing {
      case_id: case.id,
      rank,
      listed: list[rank],
      added_in_revision: added_in.get(place_id) else revision,
      contact_at: contacts.get(place_id)?.at,
      contact_place_id: contacts.get(place_id)?.place_id,
    }
  })

  if after != before {
    tx.execute("delete from {listings} where case_id = {case.id}")
    _ = tx.insert_all(listings, after)
  }

  revision
}

data NewAnimal is Row { case_id: Int, links: AnimalLinks }

// Most reports change few of a case's animals or none, so this writes only those that differ.
fn save_animals(edit tx: Tx, case_id: Int, animals: Map<Text, TracedAnimal>) {
  rows = access.results().animals
  var kept = Set<Text>(), stale = List<Text>()
  for saved in tx.all<AnimalLinks>("select * from {rows} where case_id = {case_id}") {
    is_same = animals.get(saved.tag) is some(animal) and links_of(saved.tag, animal) == saved
    if is_same { kept.add(saved.tag) } else { stale.push(saved.tag) }
  }

  tx.execute("delete from {rows} where case_id = {case_id} and tag = any({stale})")
  _ = tx.insert_all(rows, animals.filter_map((tag, animal) => {
    if kept.has(tag) { none } else { some(NewAnimal { case_id, links: links_of(tag, animal) }) }
  }))
}
