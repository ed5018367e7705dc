// The server's callers, and the requests that set a scene. replies.tests reads the results.
import json { Json }
import server/scenarios { Reply, TestClient, as_user }

// ## Callers and places

pub const admin_token: Str = "the admin's token for tests"

pub fn with_token(name: Str, token: Str) -> TestClient {
  as_user(name).with_header("authorization", "Bearer {token}")
}

pub fn officer() -> TestClient { with_token("admin", admin_token) }

pub data Account { id: Int, client: TestClient }

pub fn add_account(name: Str, role: Str) -> Account {
  body = json.object().put("name", name).put("role", role).finish()
  id = officer().post("/accounts", body).int_at("id")
  token = officer().post("/accounts/{id}/token", "").text_at("token")
  Account { id, client: with_token(name, token) }
}

pub fn post_place(kind: Str, code: Str, name: Str, keeper_id: Int) -> Reply {
  body =
    json.object().put("kind", kind).put("code", code).put("name", name).put("keeper_id", keeper_id)
  officer().post("/places", body.finish())
}

pub data Site { id: Int, keeper: TestClient }

// Adds a place, with a keeper of its own.
pub fn add_site(name: Str, kind: Str = "property") -> Site {
  role = match kind {
    "property" => "farmer"
    "truck" => "carrier"
    else => "saleyard"
  }

  account = add_account("keeper of {name}", role)
  Site {
    id: post_place(kind, "PIC{account.id}", name, account.id).int_at("id"),
    keeper: account.client,
  }
}

pub fn home_buyer_and_yard() -> (Site, Site, Site) {
  (add_site("Home"), add_site("Buyer"), add_site("Yard", "saleyard"))
}

pub fn hand_over(caller: TestClient, place_id: Int, keeper_id: Int) -> Reply {
  caller.post("/places/{place_id}/keeper", json.object().put("keeper_id", keeper_id).finish())
}

// ## Times and reports

// A time in the month before the scene begins.
pub fn feb(day: Int, hour: Int = 0) -> Text {
  "2027-02-{day.zero_pad(2)}T{hour.zero_pad(2)}:00:00.000Z"
}

pub fn june(day: Int, hour: Int = 0, minute: Int = 0) -> Text {
  "2026-06-{day.zero_pad(2)}T{hour.zero_pad(2)}:{minute.zero_pad(2)}:00.000Z"
}

pub fn Site.report(self, movement: Str, at: Str, tags: [Text]) -> Reply {
  body = json.object().put("movement", movement).put("at", at).put("tags", tags).finish()
  @keeper.post("/places/{@id}/reports", body)
}

pub fn Site.arrive(self, at: Str, tags: [Text]) {
  expect @report("arrived", at, tags).status() == 201
}

pub fn Site.leave(self, at: Str, tags: [Text]) { expect @report("left", at, tags).status() == 201 }

// ## Cases

pub data CaseBody is Json {
  tag: Text,
  place_id: Int,
  sources_from: Text,
  infectious_from: Text,
  found_at: Text,
}

// The times are days of February.
pub fn feb_case(
  tag: Str,
  place_id: Int,
  sources_from: Int,
  infectious_from: Int,
  found_at: Int,
) -> CaseBody {
  CaseBody {
    tag,
    place_id,
    sources_from: feb(sources_from),
    infectious_from: feb(infectious_from),
    found_at: feb(found_at),
  }
}

// A case that's traced from one time in both directions.
pub fn june_case(
  site: Site,
  tag: Str = "S",
  from: Str = june(10),
  found_at: Str = june(13),
) -> CaseBody {
  CaseBody { tag, place_id: site.id, sources_from: from, infectious_from: from, found_at }
}

pub fn post_case(body: CaseBody, caller: TestClient = officer()) -> Reply {
  caller.post("/cases", json.encode(body))
}

// Returns the case's id.
pub fn open_case(body: CaseBody) -> Int { post_case(body).int_at("id") }

// ## Ready-made outbreaks

pub data Outbreak {
  case_id: Int,
  vendor: Site,
  yard: Site,
  truck: Site,
  home: Site,
  buyer: Site,
  clear: Site,
}

// SICK meets SOURCE at a sale on the 5th, after EARLY has left for Clearwater. It's infectious by
// the 10th, when it shares a truck with MATE, and it's found at Homestead on the 20th.
pub fn outbreak() -> Outbreak {
  (vendor, yard, truck) =
    (add_site("Vendor Plains"), add_site("Roma", "saleyard"), add_site("Kenworth", "truck"))
  (home, buyer, clear) = (add_site("Homestead"), add_site("Buyer Creek"), add_site("Clearwater"))

  vendor.leave(feb(5, 6), ["SOURCE"])
  yard.arrive(feb(4), ["EARLY"])
  yard.leave(feb(5, 7), ["EARLY"])
  clear.arrive(feb(5, 9), ["EARLY"])
  yard.arrive(feb(5, 8), ["SOURCE", "SICK"])
  yard.leave(feb(5, 16), ["SOURCE", "SICK"])

  truck.arrive(feb(10, 8), ["SICK", "MATE"])
  truck.leave(feb(10, 10), ["SICK"])
  home.arrive(feb(10, 10), ["SICK"])
  truck.leave(feb(10, 12), ["MATE"])
  buyer.arrive(feb(10, 12), ["MATE"])

  Outbreak {
    case_id: open_case(feb_case("sick", home.id, 2, 8, 20)),
    vendor,
    yard,
    truck,
    home,
    buyer,
    clear,
  }
}

pub data Sale {
  case_id: Int,
  home: Site,
  buyer: Site,
  next: Site,
  far: Site,
  yard: Site,
  truck: Site,
}

// How far the disease may have got from the sale. Each goes on from the one before.
pub type Spread =
  | to_home   // S is alone at the sale.
  | to_buyer  // A meets it there, and goes to Buyer.
  | to_next   // A joins B and C at Buyer, and B goes on to Next.

// S goes through a sale at Roma on the 10th of June, and is found sick at Home on the 13th. Far and
// the truck have no part yet.
pub fn june_sale(spread: Spread = :to_home) -> Sale {
  (home, buyer, next, far) =
    (add_site("Home"), add_site("Buyer"), add_site("Next"), add_site("Far"))
  (yard, truck) = (add_site("Roma Saleyards", "saleyard"), add_site("Crate 7", "truck"))

  mob: List<Text> = if spread is :to_home { ["S"] } else { ["S", "A"] }
  yard.arrive(june(10, 8), mob)
  yard.leave(june(10, 16), mob)
  home.arrive(june(10, 18), ["S"])
  if mob.has("A") { buyer.arrive(june(10, 18), ["A"]) }
  if spread is :to_next {
    buyer.arrive(june(1), ["B", "C"])
    buyer.leave(june(15, 8), ["B"])
    next.arrive(june(15, 12), ["B"])
  }

  Sale { case_id: open_case(june_case(home)), home, buyer, next, far, yard, truck }
}

// What `properties` gives for `june_sale(:to_home)`.
pub fn only_home() -> List<Text> { ["Home critical {june(10, 18)}"] }

// ## Vets' visits

pub data VisitBody is Json {
  place_id: Int,
  at: Text,
  result: Text,
  tags: List<Text>,
  clear_before: Text?,
}

pub fn clear_at(site: Site, tags: [Text], before: Str = june(20)) -> VisitBody {
  VisitBody { place_id: site.id, at: june(28, 10), result: "clear", tags, clear_before: before }
}

pub fn infected_at(site: Site, tags: [Text], at: Str = june(29, 10)) -> VisitBody {
  VisitBody { place_id: site.id, at, result: "infected", tags, clear_before: none }
}

pub fn post_visit(case_id: Int, body: VisitBody, caller: TestClient = officer()) -> Reply {
  caller.post("/cases/{case_id}/visits", json.encode(body))
}

// Returns the visit's id.
pub fn Sale.record(self, body: VisitBody) -> Int {
  reply = post_visit(@case_id, body)
  expect reply.status() == 201
  reply.int_at("id")
}
