// The register of every animal's stays. An animal's are worked out again from all of its reports
// whenever one is added or withdrawn, so the order in which reports come makes no difference.
import error
import sql { Row }
import server/db { Tx }
import ./access
import ./stays { Sighting, Stay }

data Animal is Row { tag: Text }
data Mention is Row { tag: Text, report_id: Int }
data Seen is Row { tag: Text, sighting: Sighting }

// Takes in a report that this transaction has saved.
pub fn add(edit tx: Tx, report_id: Int, tags: [Text]) {
  _ = tx.insert_all(access.register().mentions, tags.map(tag => Mention { tag, report_id }))
  revise(edit tx, tags)
}

// Call this last in any transaction that changes these animals' reports.
pub fn revise(edit tx: Tx, tags: [Text]) {
  tables = access.register()

  // This locks the animals, in one order. Of two reports that race, the second then sees the first.
  animals = tags.sorted().map(tag => Animal { tag })
  _ = tx.insert_all(tables.animals, animals, "(tag) do update set tag = excluded.tag")

  var revised = List<Stay>()
  for tag, history in histories(edit tx, tags) {
    if stays.is_ambiguous(history) {
      fail error.conflict("an animal can't both arrive at a place and leave it at one instant")
    }

    revised.append(stays.of_animal(tag, history))
  }

  tx.execute("delete from {tables.stays} where tag = any({tags})")
  _ = tx.insert_all(tables.stays, revised)
}

fn histories(edit tx: Tx, tags: [Text]) -> Map<Text, List<Sighting>> {
  tables = access.register()
  rows = tx.all<Seen>("""
    select mention.tag, report.place_id, place.kind = 'property' as is_property,
      report.movement, report.at
    from {tables.mentions}
    join {tables.reports} on report.id = mention.report_id
    join {tables.places} on place.id = report.place_id
    where mention.tag = any({tags}) and report.withdrawn_at is null
    """)

  var by_tag = Map<Text, List<Sighting>>()
  for seen in rows { by_tag.get_or_insert(seen.tag, []).push(seen.sighting) }

  by_tag
}
