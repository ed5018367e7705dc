// Works out one case's trace from the register and its visits, and writes nothing. It's all traced
// afresh each time, because a late report can break chains as well as make them.
import sql { Row }
import server/db { Tx }
import server/row
import ./access
import ./chains { Wanted }
import ./findings { Finding }
import ./register
import ./stays { Stay }
import ./tracing { Contact, SickAnimal, TracedAnimal }
import ./vets { Listed, Visit }

pub data Case is Row { id: Int, sick: SickAnimal, place_id: Int, closed_at: Moment?, revision: Int }

pub data Traced {
  list: List<Listed>,
  animals: Map<Text, TracedAnimal>,
  contacts: Map<Int, Contact>,
  edition: Int,
  visit_edition: Int,
  at: Moment,
}

pub fn trace_case(edit tx: Tx, case: Case) -> Traced {
  // It's this case's trace, less the places that aren't properties, with what its visits found.
  claim if succeeds {
    any tracing.of(sick, _) returned whole {
      any register.properties_among(_, asked) returned properties {
        any vets.list(traced, presences, _, _) returned list {
          sick == case.sick
            and asked == whole.places.map(place => place.place_id)
            and traced == whole.places.filter(place => properties.has(place.place_id))
            and presences == whole.presences
            and result.list == list
            and identical(result.animals, whole.animals)
        }
      }
    }
  }

  claim if succeeds {
    any tracing.of(sick, _) returned whole {
      sick == case.sick and identical(result.contacts, whole.contacts)
    }
  }

  claim if succeeds {
    tracing.is_most_urgent_first(result.list.map(listed => listed.place))
  }

  // Its edition was read before any report or stay was, so it has every report of that edition.
  claim before register.edition(_) {
    not register.look_up called and not register.history_of called
  }

  claim if succeeds {
    any register.edition(_) returned number { number == result.edition }
  }

  // Likewise for its visits, which are its own.
  claim before visit_edition_of(_, _) { not access.visits_in_force called }
  claim before access.visits_in_force(case_id) { case_id == case.id }
  claim if succeeds {
    any visit_edition_of(_, case_id) returned number {
      case_id == case.id and number == result.visit_edition
    }
  }

  // It writes nothing, and reads no other case, so one case can't affect another's trace.
  claim never uses db.Db.write
  claim never uses access.results

  at = Clock.now()
  register.prefer_indexes_in_snapshot(edit tx)
  edition = register.edition(edit tx)
  visit_edition = visit_edition_of(edit tx, case.id)
  visits = tx.all<Visit>("select * from {access.visits_in_force(case.id)}")
  view = View {
    sick_tag: case.sick.tag,
    sick_stays: sick_stays(edit tx, case),
    cleared: vets.clearances(case.sick.tag, visits),
  }

  var found = tracing.of(case.sick, wanted => view.look_up(edit tx, wanted))
  properties = register.properties_among(edit tx, found.places.map(place => place.place_id))
  found.places.retain(place => properties.has(place.place_id))
  remaining = view.look_up(edit tx, vets.since_clear_visits(visits))
  Traced {
    list: vets.list(found.places, found.presences, visits, remaining),
    animals: found.animals,
    contacts: found.contacts,
    edition,
    visit_edition,
    at,
  }
}

// The register as one case sees it. Only that case knows where its sick animal was found, and which
// animals its vets have cleared.
data View { sick_tag: Text, sick_stays: List<Stay>, cleared: vets.Clearances }

fn View.look_up(self, edit tx: Tx, wanted: Wanted) -> List<Stay> {
  found = with_own(register.look_up(edit tx, wanted), @sick_tag, @sick_stays)
  vets.without_cleared(found, @cleared)
}

fn visit_edition_of(edit tx: Tx, case_id: Int) -> Int {
  row.required(
    tx.one<Int>("select visit_edition from {access.progress()} progress where case_id = {case_id}")
  )
}

fn sick_stays(edit tx: Tx, case: Case) -> List<Stay> {
  finding = Finding { tag: case.sick.tag, place_id: case.place_id, found_at: case.sick.found_at }
  is_property = register.properties_among(edit tx, [case.place_id]).has(case.place_id)
  finding.stays(is_property, register.history_of(edit tx, finding.tag))
}

// Puts `own` in place of this animal's stays.
fn with_own(take found: List<Stay>, tag: Text, own: [Stay]) -> List<Stay> {
  // A right answer from the shared register becomes a right answer from the case's own.
  claim every shared: List<Stay> {
    every wanted: Wanted {
      if chains.answers(shared, wanted, old found) {
        chains.answers(shared.filter(stay => stay.tag != tag) + own, wanted, result)
      }
    }
  }

  found.retain(stay => stay.tag != tag)
  found + own
}
