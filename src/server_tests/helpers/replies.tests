// Reads what the server shows of cases, animals and notices, in forms that a test can compare.
import json { Json }
import time
import server/scenarios { Reply, TestClient, becomes_true }
import ./scenes { Sale, Site, officer }

// ## Cases

// Waits until the case has taken in every report and visit.
pub fn traced(case_id: Int) -> Reply {
  expect becomes_true(10m, () => officer().get("/cases/{case_id}").contains(`"is_current":true`))
  officer().get("/cases/{case_id}")
}

// A line for each property on the case's list, with its name, its urgency and these fields.
pub fn properties(case_id: Int, fields: [Text] = ["earliest_contact"]) -> List<Text> {
  reply = traced(case_id)
  shown: List<Text> = ["name", "urgency"] + fields
  List.filled_by(reply.int_at("properties.size"), n => {
    shown.map(field => reply.text_at("properties.{n}.{field}")).join(" ")
  })
}

pub fn all_shown_of(case_id: Int) -> List<Text> {
  [traced(case_id).body, officer().get("/cases/{case_id}/animals").body]
}

// ## Animals

// A line for each link of an animal's chain, `from_sick` or `to_sick`.
pub fn chain(case_id: Int, tag: Str, direction: Str) -> List<Text> {
  _ = traced(case_id)
  reply = officer().get("/cases/{case_id}/animals/{tag}")
  List.filled_by(reply.int_at("{direction}.size"), n => {
    ["from", "to", "at"].map(field => reply.text_at("{direction}.{n}.{field}")).join(" ")
  })
}

pub data ListedAnimal is Json { tag: Text, last_place_id: Int?, left_at: Moment? }
data ListedPage is Json { items: List<ListedAnimal> }

pub fn animals_at(path: Str) -> List<ListedAnimal> {
  json.decode<ListedPage>(officer().get(path).body).items
}

// A case's animals, once it's current. `?last_place_id=` has to agree with them at each site.
pub fn listed_animals(case_id: Int, sites: [Site]) -> List<ListedAnimal> {
  _ = traced(case_id)
  path = "/cases/{case_id}/animals"
  all = animals_at(path)
  for site in sites {
    expect animals_at("{path}?last_place_id={site.id}")
      == all.filter(animal => animal.last_place_id == site.id)
  }

  all
}

pub fn listing_of(sale: Sale, tag: Str) -> ListedAnimal? {
  sites = [sale.home, sale.buyer, sale.yard, sale.truck]
  listed_animals(sale.case_id, sites).first_where(animal => animal.tag == tag)
}

pub fn still_at(tag: Str, site: Site) -> ListedAnimal {
  ListedAnimal { tag, last_place_id: site.id, left_at: none }
}

pub fn gone_from(tag: Str, site: Site, at: Str) -> ListedAnimal {
  ListedAnimal { tag, last_place_id: site.id, left_at: time.parse(at) }
}

// ## Notices

pub data ShownContact { at: Text, kind: Text, place: Text }

pub data ShownNotice {
  place_id: Int,
  urgency: Text,
  earliest_contact: Text,
  contact: ShownContact?,
}

data ShownNotices is Json { items: List<ShownNotice> }

pub fn notices_are_current(callers: [TestClient]) -> List<Text> {
  callers.map(caller => caller.get("/notices").json_at("is_current"))
}

// This reader's one notice for that property, once notices are current.
pub fn notice_read_by(reader: TestClient, site: Site) -> ShownNotice {
  expect becomes_true(10m, () => notices_are_current([reader]) == ["true"])
  page = json.decode<ShownNotices>(reader.get("/notices").body)
  [notice] = page.items.filter(shown => shown.place_id == site.id) else {
    panic("it has one notice")
  }

  notice
}

pub fn notice_at(site: Site) -> ShownNotice { notice_read_by(site.keeper, site) }

pub fn at_roma(at: Str) -> ShownContact {
  ShownContact { at, kind: "saleyard", place: "Roma Saleyards" }
}

pub fn on_crate(at: Str) -> ShownContact { ShownContact { at, kind: "truck", place: "Crate 7" } }
