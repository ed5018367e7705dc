// A traced animal's row, which saved_traces.stet writes and animals.stet shows.
import json { Json }
import sql { Row }
import ./tracing { TracedAnimal }

// A `tracing.TracedAnimal`, as it's saved and shown.
pub data AnimalLinks is Json {
  tag: Text,
  exposed_at: Moment?,
  exposed_by: Text?,
  exposed_place_id: Int?,
  source_at: Moment?,
  source_to: Text?,
  source_place_id: Int?,
}

pub AnimalLinks is Row { keyed_by = ["tag"] }

pub fn links_of(tag: Text, animal: TracedAnimal) -> AnimalLinks {
  AnimalLinks {
    tag,
    exposed_at: animal.exposure?.at,
    exposed_by: animal.exposure?.via?.tag,
    exposed_place_id: animal.exposure?.via?.place_id,
    source_at: animal.source?.at,
    source_to: animal.source?.via?.tag,
    source_place_id: animal.source?.via?.place_id,
  }
}
