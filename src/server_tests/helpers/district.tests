// A model of the whole service, which works out every answer from the reports and visits alone,
// and a scene that holds the server to it. It calls none of the service's own code.
import json { Json }
import random { Rng }
import time
import /src/herds { Mark, hour, stay_at, times }
import ./replies { traced }
import ./scenes { CaseBody, Site, VisitBody, add_site, officer, post_case, post_visit }
import /src/stays { Filling, Movement, Stay }
import /src/tracing { TracedPlace, Urgency }

// ## What's drawn
// Times are in hours, and are multiples of 12. So ties are common, and gaps fall on both sides of a
// day, and on it.

const properties = [1, 2, 3, 4, 5, 6]
const truck = 7
const yard = 8
const tags: List<Text> = ["A", "B", "C", "D", "E", "F", "G"]
const last_tick = 22

pub data Report { place_id: Int, movement: Movement, at: Int, tags: List<Text> }
pub data Case { tag: Text, place_id: Int, sources_from: Int, infectious_from: Int, found_at: Int }

// It's a clear visit if it has a `clear_before`, and otherwise an infected one.
data Visit { case_id: Int, place_id: Int, at: Int, tags: List<Text>, clear_before: Int? }

// The places lie along a road, and each animal mostly goes to and fro on its own stretch, so that
// chains get long. Some reports are missing, some have the wrong time, and they come in any order.
pub fn drawn_reports(edit rng: Rng) -> List<Report> {
  var reports = List<Report>(), road = List.filled_by(yard, n => n + 1)
  rng.shuffle(edit road)
  for n, tag in tags {
    var tick = 1 + rng.below(6), place_id = road[n]
    for trip in 1..=3 {
      next = if rng.chance(0.05) { 1 + rng.below(yard) } else { road[n + trip % 2] }
      mob = tags.filter(other => other == tag or rng.chance(0.01))
      reports.push(Report { place_id, movement: :left, at: 12 * tick, tags: mob })
      at = 12 * (tick + rng.between(-1, 1))
      reports.push(Report { place_id: next, movement: :arrived, at, tags: mob })
      (tick, place_id) = (tick + rng.between(1, 6), next)
    }
  }

  rng.shuffle(edit reports)
  reports.truncate(36)
  reports
}

// Most animals are found where one of their reports was made, and at about that time.
pub fn drawn_case(edit rng: Rng, reports: [Report]) -> Case {
  near = reports[rng.below(reports.size)]
  found = near.at / 12 + rng.below(3)
  infectious = rng.between(0, found)
  Case {
    tag: near.tags[0],
    place_id: if rng.chance(0.7) { near.place_id } else { 1 + rng.below(yard) },
    sources_from: 12 * rng.between(0, infectious),
    infectious_from: 12 * infectious,
    found_at: 12 * found,
  }
}

// Most are at a property that the case lists. A clear one may name any animals, or only one that
// was never reported.
fn drawn_visit(edit rng: Rng, case_id: Int, listed: [Int]) -> Visit {
  choices: [Int] = if listed.is_empty() or rng.chance(0.2) { properties } else { listed }
  (at, is_clear) = (rng.between(1, last_tick), rng.chance(0.8))
  Visit {
    case_id,
    place_id: choices[rng.below(choices.size)],
    at: 12 * at,
    tags: tags.filter(_ => rng.chance(0.2)) + ["Z"],
    clear_before: if is_clear { some(12 * rng.between(at / 2, at)) } else { none },
  }
}

// ## The model

// An animal is there if one of its reports says so, and none in between says otherwise.
fn is_there(own: [Report], place_id: Int, at: Int, filling: Filling) -> Bool {
  own.any(report => {
    hours = report.hours_to(at)
    if report.place_id != place_id or hours < 0 { return false }

    // Only a truck or a yard has these two.
    is_stop = not properties.has(place_id)
    length = length_of_stop(own, report)
    if filling == :traced and is_stop and length is none and hours > 168 { return false }

    is_half_a_stop = is_stop and not (length is some(known) and known <= 168)
    has_a_day = filling != :reported and is_half_a_stop and report.movement == :arrived
    not own.any(other => {
      gap = report.hours_to(other.at)
      delay = if has_a_day and properties.has(other.place_id) { 24 } else { 0 }
      gap > 0
        and gap + delay < hours
        and (other.place_id == place_id
          or gap > 24
          or (other.movement == report.movement and is_half_a_stop))
    })
  })
}

fn Report.hours_to(self, at: Int) -> Int {
  if @movement == :arrived { at - @at } else { @at - at }
}

// It's none unless that place's nearest report on the stay's side is the other end.
fn length_of_stop(own: [Report], report: Report) -> Int? {
  for hours in 12..=12 * last_tick by 12 {
    then =
      own.filter(other => other.place_id == report.place_id and report.hours_to(other.at) == hours)
    if then.any(other => other.movement != report.movement) { return hours }
    if not then.is_empty() { return none }
  }

  none
}

fn leaves_as_found(own: [Report], case: Case) -> Bool {
  own.any(report => {
    (report.place_id, report.movement, report.at) == (case.place_id, :left, case.found_at)
  })
}

// The sick animal's reports have it where it was found, and either leaving then or staying on.
fn account_for(own: [Report], case: Case) -> Bool {
  leaves_as_found(own, case)
    or [0, 1].all(hours => is_there(own, case.place_id, case.found_at + hours, :reported))
}

// With no limit, it's where it was found from this time to then. Going back, that's only as far as
// its arrival, or a week.
fn is_held(reported: [Report], own: [Report], case: Case, at: Int) -> Bool {
  before =
    reported.filter(report => report.place_id == case.place_id and report.at <= case.found_at)
  last = before.max_by(report => report.at)
  start = if last is some(report) and report.movement == :arrived {
    report.at
  } else {
    case.found_at - 168
  }

  between = herds.hours(min(at, case.found_at) / 6, max(at, case.found_at) / 6)
  start <= at and between.all(n => is_there(own, case.place_id, 6 * n, :unlimited))
}

fn ticks(from: Int, to: Int) -> List<Int> { herds.hours(from / 12, to / 12).map(tick => 12 * tick) }

// A stay of one instant for each place that an animal is at in each tick, as this case has it.
fn whereabouts(reports: [Report], case: Case) -> List<Stay> {
  var found = List<Stay>()
  for tag in tags {
    reported = reports.filter(report => report.tags.has(tag))
    stays_on = tag == case.tag and not leaves_as_found(reported, case)
    var own = copy reported
    if tag == case.tag and not account_for(own, case) {
      for movement in Movement.all {
        own.push(Report { place_id: case.place_id, movement, at: case.found_at, tags: [tag] })
      }
    }

    for place_id in 1..=yard {
      for at in ticks(0, 12 * last_tick) {
        is_kept = stays_on and place_id == case.place_id and is_held(reported, own, case, at)
        if is_kept or is_there(own, place_id, at, :traced) {
          found.push(stay_at(tag, place_id, at, at))
        }
      }
    }
  }

  found
}

fn is_cleared(stay: Stay, case: Case, visits: [Visit]) -> Bool {
  own = visits.filter(visit => visit.tags.has(stay.tag))
  stay.tag != case.tag
    and own.all(visit => visit.clear_before is not none)
    and own.any(visit => visit.clear_before is some(before) and stay.starts_at < hour(before))
}

data Expected {
  case: Case,
  visits: List<Visit>,
  stays: List<Stay>,
  forward: List<Mark>,
  backward: List<Mark>,
}

fn Expected.new(reports: [Report], case: Case, visits: [Visit]) -> Expected {
  found = whereabouts(reports, case).filter(stay => not is_cleared(stay, case, visits))
  forward = herds.model(found, case.tag, ticks(case.infectious_from, 12 * last_tick))
  backward = herds.model(found, case.tag, ticks(case.sources_from, case.found_at).reversed())
  Expected { case, visits, stays: found, forward, backward }
}

fn Expected.list(self) -> List<Property> {
  reached = herds.model_list(properties, @forward, @backward)
  listed =
    properties.filter_map(id => @property(id, reached.first_where(place => place.place_id == id)))
  listed.sorted_by(place => (Int(place.urgency), place.earliest_contact))
}

fn Expected.property(self, place_id: Int, reached: read TracedPlace?) -> Property? {
  visits = @visits.filter(visit => visit.place_id == place_id)
  var contacts = visits.filter(visit => visit.clear_before is none).map(visit => hour(visit.at))
  is_infected = not contacts.is_empty()
  if reached is some(place) { contacts.push(place.earliest_contact) }

  marks = (@forward + @backward).filter(mark => mark.place_id == place_id)
  counted =
    @stays.filter(stay => stay.place_id == place_id and marks.any(mark => mark.tag == stay.tag))
  is_clear = visits.any(visit => {
    visit.clear_before is some(before) and counted.all(stay => stay.ends_at < hour(before))
  })

  Property {
    place_id,
    name: "Place {place_id}",
    urgency: if is_infected { :critical } else { try reached?.urgency },
    status: if is_infected { "infected" } else if is_clear { "cleared" } else { "due" },
    earliest_contact: try contacts.min(),
    exposed_from: reached?.exposed_from,
    source_from: reached?.source_from,
    animals: reached?.animals else 0,
  }
}

data Animal is Json { tag: Text, exposed_at: Moment?, source_at: Moment? }

fn Expected.animals(self) -> List<Animal> {
  all = tags.map(tag => {
    first = times(@forward.filter(mark => mark.tag == tag)).min()
    Animal {
      tag,
      exposed_at: if tag == @case.tag { some(hour(@case.infectious_from)) } else { first },
      source_at: times(@backward.filter(mark => mark.tag == tag)).max(),
    }
  })

  all.filter(animal => animal.exposed_at is not none or animal.source_at is not none)
}

// Chains may tie, so `last_links` says where each animal's ends. `check_animals` holds those to the
// model.
fn Expected.contact(self, place: Property, last_links: Map<Text, Link>) -> Link? {
  from = try place.exposed_from
  there = tags.filter(tag => {
    @stays.has(Stay { tag, place_id: place.place_id, starts_at: from, ends_at: from })
  })

  links = there.filter_map(tag => copy last_links.get(tag))
  elsewhere = links.filter(link => link.at <= from and link.place_id != place.place_id)
  copy elsewhere.min_by(link => (link.at, link.to[..]))
}

// A property as one case lists it, with the contact that the case gives it.
data Entry { case_id: Int, place: Property, link: Link? }

data ShownContact { at: Moment, kind: Text, place: Text }

data Notice is Json {
  place_id: Int,
  name: Text,
  urgency: Urgency,
  earliest_contact: Moment,
  contact: ShownContact?,
}

// Each farmer keeps just one property, so only an officer is told another's name.
fn notice_for(place_id: Int, entries: [Entry], is_officer: Bool) -> Notice? {
  own = entries.filter(
    entry => entry.place.place_id == place_id and entry.place.status != "cleared"
  )
  links = own.sorted_by(entry => entry.case_id).filter_map(entry => copy entry.link)
  Notice {
    place_id,
    name: "Place {place_id}",
    urgency: try own.min_by(entry => Int(entry.place.urgency))?.place.urgency,
    earliest_contact: try own.map(entry => entry.place.earliest_contact).min(),
    contact: links.sorted_by(link => link.at).first().map(link => contact_of(link, is_officer)),
  }
}

fn contact_of(link: Link, is_officer: Bool) -> ShownContact {
  is_property = properties.has(link.place_id)
  ShownContact {
    at: link.at,
    kind: if is_property {
      "property"
    } else if link.place_id == truck {
      "truck"
    } else {
      "saleyard"
    },
    place: if is_property and not is_officer {
      "another property"
    } else {
      "Place {link.place_id}"
    },
  }
}

// ## The scene

// The reports and visits that stand and the open cases, by their ids. A site's id is one more than
// its index.
pub type District {
  sites: List<Site>,
  reports: Map<Int, Report>,
  cases: Map<Int, Case>,
  visits: Map<Int, Visit>,
}

pub fn District.set_up() -> District {
  sites = properties.map(id => add_site("Place {id}"))
    + [add_site("Place {truck}", "truck"), add_site("Place {yard}", "saleyard")]
  District { sites, reports: Map(), cases: Map(), visits: Map() }
}

pub fn District.send(edit self, report: Report) {
  clashes = @reports.any((_, other) => {
    (other.place_id, other.at) == (report.place_id, report.at)
      and other.movement != report.movement
      and other.tags.any(tag => report.tags.has(tag))
  })

  site = @sites[report.place_id - 1]
  reply = site.report(report.movement.name, time.format(hour(report.at)), report.tags)
  expect reply.status() == if clashes { 409 } else { 201 }
  if not clashes { @reports[reply.int_at("id")] = report }
}

pub fn District.withdraw_one(edit self, edit rng: Rng) {
  id = rng.choice(@reports.keys()) else panic("there's a report left")
  expect @sites[@reports[id].place_id - 1].keeper.delete("/reports/{id}").status() == 204
  _ = @reports.swap_remove(id)
}

pub fn District.open(edit self, case: Case) {
  reply = post_case(CaseBody {
    tag: case.tag,
    place_id: case.place_id,
    sources_from: time.format(hour(case.sources_from)),
    infectious_from: time.format(hour(case.infectious_from)),
    found_at: time.format(hour(case.found_at)),
  })

  expect json.decode<Flag>(reply.body) == @flag_of(reply.int_at("id"), case)
  @cases[reply.int_at("id")] = case
}

pub fn District.record_visits(edit self, edit rng: Rng, per_case: Int) {
  for case_id in @cases.keys() {
    listed = @expected(case_id).list().map(place => place.place_id)
    for _ in 0..per_case {
      visit = drawn_visit(edit rng, case_id, listed)
      reply = post_visit(case_id, VisitBody {
        place_id: visit.place_id,
        at: time.format(hour(visit.at)),
        result: if visit.clear_before is none { "infected" } else { "clear" },
        tags: visit.tags,
        clear_before: visit.clear_before.map(before => time.format(hour(before))),
      })

      @visits[reply.int_at("id")] = visit
    }
  }
}

pub fn District.withdraw_visit(edit self, edit rng: Rng) {
  id = rng.choice(@visits.keys()) else panic("there's a visit left")
  expect officer().delete("/visits/{id}").status() == 204
  _ = @visits.swap_remove(id)
}

fn District.expected(self, case_id: Int) -> Expected {
  visits = @visits.values().filter(visit => visit.case_id == case_id)
  Expected(@reports.values(), @cases[case_id], visits)
}

data Flag is Json { id: Int, is_tag_reported: Bool }

fn District.flag_of(self, id: Int, case: Case) -> Flag {
  Flag { id, is_tag_reported: @reports.any((_, report) => report.tags.has(case.tag)) }
}

// These are never behind.
pub fn District.check_flags(self) {
  flags = @cases.map((id, case) => @flag_of(id, case))
  expect json.decode<List<Flag>>(officer().get("/cases").json_at("items")) == flags
  for flag in flags {
    expect json.decode<Flag>(officer().get("/cases/{flag.id}").json_at("case")) == flag
  }
}

data Page<T> { items: List<T>, is_current: Bool }
Page<T: Json> is Json

// Any reply may be behind at first, but then it has to say so.
pub fn District.check(self) {
  expected = Map.of(@cases.keys(), id => (id, @expected(id)))
  for id, answers in expected {
    check_list(id, answers, may_be_behind: true)
    _ = check_animals(id, answers, may_be_behind: true)
  }

  early_notices = @read_notices()
  for id, _ in @cases { _ = traced(id) }

  var entries = List<Entry>()
  for case_id, answers in expected {
    check_list(case_id, answers, may_be_behind: false)
    last_links = check_animals(case_id, answers, may_be_behind: false)
    entries += answers.list().map(place => {
      Entry { case_id, place, link: answers.contact(place, last_links) }
    })
  }

  check_notices(early_notices, entries, may_be_behind: true)
  check_notices(@read_notices(), entries, may_be_behind: false)
}

// An officer's page, and then that of each site's keeper, at the site's id.
fn District.read_notices(self) -> List<Text> {
  [officer().get("/notices").body] + @sites.map(site => site.keeper.get("/notices").body)
}

fn check_notices(pages: [Text], entries: [Entry], may_be_behind: Bool) {
  for reader, body in pages {
    is_officer = reader == 0
    visible = properties.filter(id => is_officer or id == reader)
    check_page(body, visible.filter_map(id => notice_for(id, entries, is_officer)), may_be_behind)
  }
}

fn check_page<T: Json + Equal + Owned>(body: Str, items: [T], may_be_behind: Bool) {
  page = json.decode<Page<T>>(body)
  expect if page.is_current { page.items == items } else { may_be_behind }
}

data Total { animals: Int, is_current: Bool }

data Property {
  place_id: Int,
  name: Text,
  urgency: Urgency,
  status: Text,
  earliest_contact: Moment,
  exposed_from: Moment?,
  source_from: Moment?,
  animals: Int,
}

data CaseAndList is Json { case: Total, properties: List<Property> }

fn check_list(id: Int, expected: Expected, may_be_behind: Bool) {
  shown = json.decode<CaseAndList>(officer().get("/cases/{id}").body)
  if may_be_behind and not shown.case.is_current { return }

  expect shown.case.animals == expected.animals().size
  expect shown.properties == expected.list()
}

data Link { from: Text, to: Text, place_id: Int, at: Moment }
data Chains is Json { from_sick: List<Link>?, to_sick: List<Link>?, is_current: Bool }

// Several chains may tie, so any will do that's real and gets there at the model's time. Returns
// the last link of each animal's chain from the sick one.
fn check_animals(id: Int, expected: Expected, may_be_behind: Bool) -> Map<Text, Link> {
  var last_links = Map<Text, Link>()
  (case, animals) = (expected.case, expected.animals())
  check_page(officer().get("/cases/{id}/animals").body, animals, may_be_behind)
  for animal in animals {
    reply = officer().get("/cases/{id}/animals/{animal.tag}")
    if may_be_behind and reply.status() == 404 { continue }
    shown = json.decode<Chains>(reply.body)
    if may_be_behind and not shown.is_current { continue }

    expect shown.is_current
    (start, end) = (hour(case.infectious_from), hour(case.found_at))
    expect shown.from_sick.map(links => links.last()?.at else start) == animal.exposed_at
    expect shown.to_sick.map(links => links.first()?.at else end) == animal.source_at
    if shown.from_sick is some(links) {
      check_chain(links, case.tag, animal.tag, expected.stays)
      expect links.all(link => start <= link.at)
      if links.last() is some(last) { last_links[animal.tag] = last }
    }

    if shown.to_sick is some(links) {
      check_chain(links, animal.tag, case.tag, expected.stays)
      expect links.all(link => hour(case.sources_from) <= link.at <= end)
    }
  }

  last_links
}

fn check_chain(links: [Link], from: Text, to: Text, found: [Stay]) {
  expect [copy from] + links.map(link => copy link.to) == links.map(link => copy link.from) + [to]
  expect links.map(link => link.at).is_sorted()
  for link in links {
    for tag in [link.from, link.to] {
      expect found.has(Stay { tag, place_id: link.place_id, starts_at: link.at, ends_at: link.at })
    }
  }
}
