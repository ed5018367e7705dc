// Traces each open case whenever the register or its visits have changed, and saves what it finds.
// It's all traced afresh, because a late report can break chains as well as make them.
import json { Json }
import serving
import sql { Row }
import tasks
import server/db { Tx }
import server/jobs
import server/jobs_sql
import server/row
import ./access
import ./chains { Wanted }
import ./findings { Finding }
import ./register
import ./stays { Stay }
import ./tracing { Contact, SickAnimal, TracedAnimal }
import ./vets { Listed, Visit }

data Case is Row { id: Int, sick: SickAnimal, place_id: Int, closed_at: Moment?, revision: Int }

pub fn run() {
  jobs_sql.run_due(
    "trace cases",
    () => access.results().cases.where("""
      closed_at is null and not (
        select is_current from {access.progress()} progress where progress.case_id = trace_case.id)
      """),
    none,
    once_per: "traced_changes",
    begin,

    // A large case takes seconds, and requests on this core shouldn't wait for it.
    job => db.snapshot(tx => serving.yielding(() => trace_case(edit tx, job.value))),
    save,
    jobs.Options { max_concurrent: 2, try_timeout: 10m, limits: tasks.Limits { cpu: :total(5m) } },
  )
}

// Tracing only reads, so an attempt that was cut short is simply made again.
fn begin(edit _tx: Tx, case: Case, _was_cut_short: Bool) -> Case? { copy case }

data Traced {
  list: List<Listed>,
  animals: Map<Text, TracedAnimal>,
  contacts: Map<Int, Contact>,
  edition: Int,
  visit_edition: Int,
  at: Moment,
}

fn trace_case(edit tx: Tx, case: Case) -> Traced {
  // It's this case's trace, less the places that aren't properties, with what its visits found.
  claim if succeeds {
    any tracing.of(sick, _) returned whole {
      any register.properties_among(_, asked) returned properties {
        any vets.list(traced, presences, _, _) returned list {
          sick == case.sick
            and asked == whole.places.map(place => place.place_id)
            and traced == whole.places.filter(place => properties.has(place.place_id))
            and presences == whole.presences
            and result.list == list
            and identical(result.animals, whole.animals)
        }
      }
    }
  }

  claim if succeeds {
    any tracing.of(sick, _) returned whole {
      sick == case.sick and identical(result.contacts, whole.contacts)
    }
  }

  claim if succeeds {
    tracing.is_most_urgent_first(result.list.map(listed => listed.place))
  }

  // Its edition was read before any report or stay was, so it has every report of that edition.
  claim before register.edition(_) {
    not register.look_up called and not register.history_of called
  }

  claim if succeeds {
    any register.edition(_) returned number { number == result.edition }
  }

  // Likewise for its visits, which are its own.
  claim before visit_edition_of(_, _) { not access.visits_in_force called }
  claim before access.visits_in_force(case_id) { case_id == case.id }
  claim if succeeds {
    any visit_edition_of(_, case_id) returned number {
      case_id == case.id and number == result.visit_edition
    }
  }

  // It writes nothing, and reads no other case, so one case can't affect another's trace.
  claim never uses db.Db.write
  claim never uses access.results

  at = Clock.now()
  register.prefer_indexes(edit tx)
  edition = register.edition(edit tx)
  visit_edition = visit_edition_of(edit tx, case.id)
  visits = tx.all<Visit>("select * from {access.visits_in_force(case.id)}")
  view = View {
    sick_tag: case.sick.tag,
    sick_stays: sick_stays(edit tx, case),
    cleared: vets.clearances(case.sick.tag, visits),
  }

  var found = tracing.of(case.sick, wanted => view.look_up(edit tx, wanted))
  properties = register.properties_among(edit tx, found.places.map(place => place.place_id))
  found.places.retain(place => properties.has(place.place_id))
  remaining = view.look_up(edit tx, vets.since_clear_visits(visits))
  Traced {
    list: vets.list(found.places, found.presences, visits, remaining),
    animals: found.animals,
    contacts: found.contacts,
    edition,
    visit_edition,
    at,
  }
}

// The register as one case sees it. Only that case knows where its sick animal was found, and which
// animals its vets have cleared.
data View { sick_tag: Text, sick_stays: List<Stay>, cleared: vets.Clearances }

fn View.look_up(self, edit tx: Tx, wanted: Wanted) -> List<Stay> {
  found = with_own(register.look_up(edit tx, wanted), @sick_tag, @sick_stays)
  vets.without_cleared(found, @cleared)
}

fn visit_edition_of(edit tx: Tx, case_id: Int) -> Int {
  row.required(
    tx.one<Int>("select visit_edition from {access.progress()} progress where case_id = {case_id}")
  )
}

fn sick_stays(edit tx: Tx, case: Case) -> List<Stay> {
  finding = Finding { tag: case.sick.tag, place_id: case.place_id, found_at: case.sick.found_at }
  is_property = register.properties_among(edit tx, [case.place_id]).has(case.place_id)
  finding.stays(is_property, register.history_of(edit tx, finding.tag))
}

// Puts `own` in place of this animal's stays.
fn with_own(take found: List<Stay>, tag: Text, own: [Stay]) -> List<Stay> {
  // A right answer from the shared register becomes a right answer from the case's own.
  claim every shared: List<Stay> {
    every wanted: Wanted {
      if chains.answers(shared, wanted, old found) {
        chains.answers(shared.filter(stay => stay.tag != tag) + own, wanted, result)
      }
    }
  }

  found.retain(stay => stay.tag != tag)
  found + own
}

fn save(edit tx: Tx, found: Case?, traced: Traced) {
  // What was traced is saved whole, and under this case's id alone.
  claim before save_animals(_, case_id, animals) {
    found?.id == case_id and identical(animals, traced.animals)
  }

  claim before save_list(_, own, list, contacts) {
    found?.id == own.id and list == traced.list and identical(contacts, traced.contacts)
  }

  claim before db.Tx.must_change(_, _) { save_animals returned _ and save_list returned _ }

  case = found else panic("a case is never deleted")
  if case.closed_at is not none { return }

  save_animals(edit tx, case.id, traced.animals)
  revision = save_list(edit tx, case, traced.list, traced.contacts)
  tx.must_change("""
    update {access.results().cases}
    set revision = {revision}, traced_edition = {traced.edition}, traced_at = {traced.at},
      traced_visit_edition = {traced.visit_edition}, animals = {traced.animals.size}
    where id = {case.id}
    """)
}

data Listing is Row {
  case_id: Int,
  rank: Int,
  listed: Listed,
  added_in_revision: Int,
  contact_at: Moment?,
  contact_place_id: Int?,
}

// Returns the list's revision, which only goes up if the list has changed. Only notices show the
// contacts, so those don't count.
fn save_list(edit tx: Tx, case: Case, list: [Listed], contacts: Map<Int, Contact>) -> Int {
  listings = access.results().listings
  before = tx.all<Listing>("select * from {listings} where case_id = {case.id} order by rank")
  is_same = case.revision > 0 and before.map(listing => listing.listed) == list
  revision = if is_same { case.revision } else { case.revision + 1 }

  added_in = Map.of(before, listing => (listing.listed.place.place_id, listing.added_in_revision))
  after = List.filled_by(list.size, rank => {
    place_id = list[rank].place.place_id
    Listing {
      case_id: case.id,
      rank,
      listed: list[rank],
      added_in_revision: added_in.get(place_id) else revision,
      contact_at: contacts.get(place_id)?.at,
      contact_place_id: contacts.get(place_id)?.place_id,
    }
  })

  if after != before {
    tx.execute("delete from {listings} where case_id = {case.id}")
    _ = tx.insert_all(listings, after)
  }

  revision
}

// A `tracing.TracedAnimal`, as it's saved and shown.
pub data AnimalLinks is Json {
  tag: Text,
  exposed_at: Moment?,
  exposed_by: Text?,
  exposed_place_id: Int?,
  source_at: Moment?,
  source_to: Text?,
  source_place_id: Int?,
}

pub AnimalLinks is Row { keyed_by = ["tag"] }

fn links_of(tag: Text, animal: TracedAnimal) -> AnimalLinks {
  AnimalLinks {
    tag,
    exposed_at: animal.exposure?.at,
    exposed_by: animal.exposure?.via?.tag,
    exposed_place_id: animal.exposure?.via?.place_id,
    source_at: animal.source?.at,
    source_to: animal.source?.via?.tag,
    source_place_id: animal.source?.via?.place_id,
  }
}

data NewAnimal is Row { case_id: Int, links: AnimalLinks }

// Most reports change few of a case's animals or none, so this writes only those that differ.
fn save_animals(edit tx: Tx, case_id: Int, animals: Map<Text, TracedAnimal>) {
  rows = access.results().animals
  var kept = Set<Text>(), stale = List<Text>()
  for saved in tx.all<AnimalLinks>("select * from {rows} where case_id = {case_id}") {
    is_same = animals.get(saved.tag) is some(animal) and links_of(saved.tag, animal) == saved
    if is_same { kept.add(saved.tag) } else { stale.push(saved.tag) }
  }

  tx.execute("delete from {rows} where case_id = {case_id} and tag = any({stale})")
  _ = tx.insert_all(rows, animals.filter_map((tag, animal) => {
    if kept.has(tag) { none } else { some(NewAnimal { case_id, links: links_of(tag, animal) }) }
  }))
}
