// Who may make, read and withdraw a place's reports.
import json { Json }
import tasks
import /src/main { with_server }
import ./helpers/replies { listing_of, still_at, traced }
import ./helpers/rows { saved_stays }
import ./helpers/scenes {
  Site, add_account, add_site, feb, feb_case, hand_over, june, june_sale, officer, open_case,
  post_place,
}

with main

// ## What's drawn

// Ann and Bo are farmers, and the other two are officers.
type Person = ann | bo | vet | inspector
type Nth = Int where 0 <= it <= 2
type Act = report | withdraw(Nth) | hand_to(Person)
type Acts = List<(Person, Act)> where it.size <= 8

data OnRecord is Json { id: Int, reported_by: Int, withdrawn_by: Int? }
data Record is Json { items: List<OnRecord> }

// ## The tests

test "only a place's keeper and officers can make, read or withdraw its reports" {
  with_server(() => {
    (farm, other) = (add_site("Home"), add_site("Next door").keeper)
    id = Site { ..farm, keeper: officer() }.report("left", feb(1), ["A"]).int_at("id")
    expect Site { ..farm, keeper: other }.report("left", feb(2), ["A"]).status() == 404
    expect other.get("/places/{farm.id}/reports").status() == 404
    expect other.delete("/reports/{id}").status() == 404
    expect officer().delete("/reports/{id}").status() == 204
    expect saved_stays().is_empty()
  })
}

test "a keeper can't withdraw an officer's report, and the record says who did" {
  with_server(() => {
    sale = june_sale()
    (farmer, vet) = (sale.home.keeper, add_account("vet", "officer"))
    id = Site { ..sale.home, keeper: vet.client }.report("arrived", june(11, 9), ["B"]).int_at("id")
    expect farmer.delete("/reports/{id}").status() == 403
    expect listing_of(sale, "B") == still_at("B", sale.home)
    expect sale.buyer.keeper.delete("/reports/{id}").status() == 404

    expect vet.client.delete("/reports/{id}").status() == 204
    listed = farmer.get("/places/{sale.home.id}/reports")
    expect ["reported_by", "withdrawn_by"].all(field => listed.int_at("items.1.{field}") == vet.id)
    expect not listed.json_at("items.0").contains("withdrawn_by")
    expect farmer.delete("/reports/{listed.int_at("items.0.id")}").status() == 204
  })
}

test "a place is its present keeper's, who can withdraw only their own reports" (acts: Acts) {
  set_time_limit(5m)
  with_server(() => {
    accounts = Person.all.map(person => {
      add_account(person.name, if person is :ann | :bo { "farmer" } else { "officer" })
    })

    var keeper = Person.ann
    place_id = post_place("property", "P", "Home", accounts[Int(keeper)].id).int_at("id")
    _ = traced(open_case(feb_case("SICK", place_id, 2, 8, 20)))
    var record = List<OnRecord>()
    first: List<(Person, Act)> = [(:ann, :report), (:vet, :report), (:ann, :report)]
    for (person, act) in first + acts {
      (caller, is_officer) = (accounts[Int(person)], person is :vet | :inspector)
      has_place = is_officer or person == keeper
      match act {
        :report => {
          reply = Site { id: place_id, keeper: caller.client }.report("left", feb(1), ["A"])
          expect reply.status() == if has_place { 201 } else { 404 }
          if has_place {
            record.push(OnRecord {
              id: reply.int_at("id"),
              reported_by: caller.id,
              withdrawn_by: none,
            })
          }
        }
        :withdraw(nth) => {
          edit report = record[record.size - 1 - nth]
          is_there = has_place and report.withdrawn_by is none
          may = is_officer or report.reported_by == caller.id
          expect caller.client.delete("/reports/{report.id}").status()
            == if not is_there { 404 } else if may { 204 } else { 403 }
          if is_there and may { report.withdrawn_by = caller.id }
        }
        :hand_to(buyer) => {
          is_farmer = buyer is :ann | :bo
          expect hand_over(caller.client, place_id, accounts[Int(buyer)].id).status()
            == if not is_officer { 403 } else if is_farmer { 200 } else { 400 }
          if is_officer and is_farmer { keeper = buyer }
        }
      }

      for farmer in [Person.ann, :bo] {
        client = accounts[Int(farmer)].client
        for path in ["/places", "/notices"] {
          expect client.get(path).contains("Home") == (farmer == keeper)
        }

        expect client.get("/places/{place_id}/reports").status()
          == if farmer == keeper { 200 } else { 404 }
      }
    }

    expect json.decode<Record>(officer().get("/places/{place_id}/reports").body).items == record
  })
}

test "of two who withdraw a report at once, one does, and the record names them" {
  with_server(() => {
    farm = add_site("Home")
    id = farm.report("left", feb(1), ["A"]).int_at("id")
    callers = [officer(), farm.keeper]  // Their accounts are 1 and 2.
    statuses =
      simulate(only: [], () => tasks.map_index(2, n => callers[n].delete("/reports/{id}").status()))
    expect statuses.sorted() == [204, 404]
    by = officer().get("/places/{farm.id}/reports").int_at("items.0.withdrawn_by")
    expect statuses[by - 1] == 204
  })
}
