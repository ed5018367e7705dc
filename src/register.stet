// The register of every animal's stays and last place. They're worked out again from all of its
// reports whenever one is added or withdrawn, so the order in which those come makes no difference.
import error
import sql { Row }
import server/db { Tx }
import server/row
import ./access
import ./chains { Wanted }
import ./stays { LastPlace, Sighting, Stay }

data Animal is Row { tag: Text }
data Mention is Row { tag: Text, report_id: Int }
data Seen is Row { tag: Text, sighting: Sighting }

// ## Writing

// Takes in a report that this transaction has saved.
pub fn add(edit tx: Tx, report_id: Int, tags: [Text]) {
  _ = tx.insert_all(access.register_to_write().mentions, tags.map(tag => Mention {
    tag,
    report_id,
  }))

  revise(edit tx, tags)
}

// Call this after any change to these animals' reports, or the database refuses the commit.
pub fn revise(edit tx: Tx, tags: [Text]) {
  // This locks the animals, in one order. Of two reports that race, the second then sees the first.
  animals = tags.sorted().map(tag => Animal { tag })
  _ = tx.insert_all(
    access.register_to_write().animals,
    animals,
    "(tag) do update set tag = excluded.tag",
  )

  prefer_indexes_in_change(edit tx)
  for batch in in_batches(mobs_among(edit tx, tags)) { revise_mobs(edit tx, batch) }
}

// Animals that the same reports name. They have the same stays, so the first can stand for all.
data Mob is Row { tags: List<Text>, reports: Int }

fn mobs_among(edit tx: Tx, tags: [Text]) -> List<Mob> {
  tx.all<Mob>("""
    select array_agg(tag) as tags, cardinality(report_ids) as reports
    from (
      select wanted.tag, array(
        select report_id from {access.register().mentions}
        where mention.tag = wanted.tag order by report_id) as report_ids
      from unnest({tags}::text[]) as wanted (tag)) as animals
    group by report_ids
    """)
}

// A batch is full once its histories have this many reports between them. That bounds a request's
// memory, and how long it holds up others, however many animals it has.
const batch_reports = 20_000

fn in_batches(take mobs: List<Mob>) -> List<List<Mob>> {
  var batches = List<List<Mob>>(), room = 0
  for mob in take mobs {
    if room <= 0 {
      batches.push([])
      room = batch_reports
    }

    room -= mob.reports
    batches[batches.size - 1].push(mob)
  }

  batches
}

fn revise_mobs(edit tx: Tx, mobs: [Mob]) {
  firsts = mobs.map(mob => copy mob.tags[0])
  reported = histories(edit tx, firsts)
  saved = look_up(edit tx, :of_animals(firsts)).group_by(stay => copy stay.tag)

  var changes = Changes {}
  for mob in mobs {
    history: [Sighting] = reported.get(mob.tags[0]) else []
    refuse_if_ambiguous(history)
    changes.add_mob(mob, history, saved.get(mob.tags[0]) else [])
  }

  replace_stays(edit tx, changes.stale, changes.added)
  replace_last_places(edit tx, mobs.flat_map(mob => copy mob.tags), changes.last_places)
}

fn refuse_if_ambiguous(history: [Sighting]) {
  if stays.is_ambiguous(history) {
    fail error.conflict("an animal can't both arrive at a place and leave it at one instant")
  }
}

// A report changes few of an animal's stays, so only those that differ are written.
data Changes { stale: List<Stay> = [], added: List<Stay> = [], last_places: List<LastPlace> = [] }

// `history` and `saved` are those of the mob's first animal.
fn Changes.add_mob(edit self, mob: Mob, history: [Sighting], saved: [Stay]) {
  first = mob.tags[0]
  (before, after) = (Set.of(saved), Set.of(stays.of_animal(first, history)))
  for stay in before.difference(after) { @stale += mob.tags.map(tag => Stay { ..stay, tag }) }
  for stay in after.difference(before) { @added += mob.tags.map(tag => Stay { ..stay, tag }) }
  if stays.last_place(first, history) is some(last) {
    @last_places += mob.tags.map(tag => LastPlace { ..last, tag })
  }
}

fn replace_stays(edit tx: Tx, stale: [Stay], added: [Stay]) {
  rows = access.register_to_write().stays
  tx.execute("""
    delete from {rows} where (tag, place_id, starts_at) in (
      select * from unnest(
        {stale.map(stay => copy stay.tag)}::text[],
        {stale.map(stay => stay.place_id)}::bigint[],
        {stale.map(stay => stay.starts_at)}::timestamptz[]))
    """)
  _ = tx.insert_all(rows, added)
}

// An animal whose reports have all been withdrawn is among `tags`, but has no last place.
fn replace_last_places(edit tx: Tx, tags: [Text], last_places: [LastPlace]) {
  rows = access.register_to_write().last_places
  tx.execute("delete from {rows} where tag = any({tags})")
  _ = tx.insert_all(rows, last_places)
}

// ## Query plans

// Going by its statistics, Postgres may read a whole table for a look-up, or spend longer planning
// it, compiling it or starting workers than running it. These last until the transaction ends.
const quick_plans: Sql = """
  set_config('enable_seqscan', 'off', true), set_config('jit', 'off', true),
  set_config('max_parallel_workers_per_gather', '0', true),
  set_config('plan_cache_mode', 'force_generic_plan', true)
  """

// `execute` sends them along with the next statement, which saves each report a round trip.
fn prefer_indexes_in_change(edit tx: Tx) { tx.execute("select {quick_plans}") }

// Call this first in a snapshot that makes many look-ups. A snapshot can't call `execute`, which
// counts as a write, so this sends them as a query, with `concat` to make them one column.
pub fn prefer_indexes_in_snapshot(edit tx: Tx) { _ = tx.one<Text>("select concat({quick_plans})") }

// ## Reading

// Two snapshots with the same edition have the same reports and stays. The database raises it.
pub fn edition(edit tx: Tx) -> Int {
  row.required(tx.one<Int>("select number from {access.edition()}"))
}

// The order settles ties between chains, so it mustn't depend on when the reports came.
pub fn look_up(edit tx: Tx, wanted: Wanted) -> List<Stay> {
  rows = access.register().stays
  match wanted {
    :of_animals(tags) => tx.all<Stay>("select * from {rows} where tag = any({tags}) order by tag")

    // Windows that touch are joined, and a stay is returned only for the first span that it's in.
    // `offset 0` has each span looked up by itself.
    :during(windows) => tx.all<Stay>("""
      select stay.*
      from (
        select place_id, span,
          lag(upper(span), 1, '-infinity') over (partition by place_id order by span) as last_end
        from (
          select place_id, unnest(range_agg(tstzrange(starts_at, ends_at, '[]'))) as span
          from unnest(
            {windows.map(window => window.place_id)}::bigint[],
            {windows.map(window => window.starts_at)}::timestamptz[],
            {windows.map(window => window.ends_at)}::timestamptz[]
          ) as given (place_id, starts_at, ends_at)
          group by place_id) as joined) as wanted,
        lateral (
          select * from {rows}
          where stay.place_id = wanted.place_id and stay.ends_at >= lower(wanted.span)
            and stay.starts_at <= upper(wanted.span) and stay.starts_at > wanted.last_end
          offset 0) as stay
      order by wanted.place_id
      """)
  }
}

// What an animal's reports say, apart from those that have been withdrawn.
pub fn history_of(edit tx: Tx, tag: Text) -> List<Sighting> {
  histories(edit tx, [tag]).get(tag) else []
}

pub fn properties_among(edit tx: Tx, place_ids: [Int]) -> Set<Int> {
  Set.of(
    tx.all<Int>(
      "select id from {access.register().places} place where id = any({place_ids}) and is_property"
    )
  )
}

fn histories(edit tx: Tx, tags: [Text]) -> Map<Text, List<Sighting>> {
  tables = access.register()
  rows = tx.all<Seen>("""
    select mention.tag, report.place_id, place.is_property, report.movement, report.at
    from {tables.mentions}
    join {tables.reports} on report.id = mention.report_id
    join {tables.places} place on place.id = report.place_id
    where mention.tag = any({tags}) and report.withdrawn_at is null
    """)

  var by_tag = Map<Text, List<Sighting>>()
  for seen in rows { by_tag.get_or_insert(seen.tag, []).push(seen.sighting) }

  by_tag
}
