// What keepers see, and mustn't see, of each other.
import server/access_test { Customer }
import server/scenarios { anonymous, wait }
import server/two_worlds
import /src/main { with_server }
import ./helpers/replies { notice_at, traced }
import ./helpers/scenes {
  Site, add_account, clear_at, feb, feb_case, infected_at, officer, open_case, outbreak, post_place,
  post_visit,
}

with main

// Each farmer has their own sick animal. The other tests here cover farms that are on the same
// list.
fn set_up_farmer(name: Str) -> Customer {
  farmer = add_account(name, "farmer")
  farms = ["{name} Downs", "{name} Creek"].map(title => {
    id = post_place("property", title, title, farmer.id).int_at("id")
    Site { id, keeper: farmer.client }
  })

  for (kind, role) in [("truck", "carrier"), ("saleyard", "saleyard")] {
    title = "{name} {kind}"
    _ = post_place(kind, title, title, add_account(title, role).id)
  }

  farm = farms[0]
  farm.arrive(feb(10), [name])
  farm.leave(feb(12), [name])
  farms[1].arrive(feb(12), [name])
  case_id = open_case(feb_case(name, farm.id, 2, 8, 11))
  for body in [clear_at(farm, [name]), infected_at(farm, [name])] { _ = post_visit(case_id, body) }
  wait(3s)  // Both set-ups have to send the same requests, so this can't poll.

  for path in ["/notices", "/places/{farm.id}/reports"] {
    _ = farm.keeper.get("{path}?after={farm.keeper.get("{path}?limit=1").text_at("next")}")
  }

  Customer {
    people: [farm.keeper],
    staff: [officer()],
    staff_only: ["/accounts/*", "POST /places", "POST /places/:id/keeper", "/cases/*", "/visits/*"],
  }
}

test "keepers are sent the same replies whether or not another property is traced" {
  set_time_limit(5m)
  two_worlds.run(with_server, worlds => {
    scene = outbreak()
    _ = worlds.secretly_either(
      owner: scene.clear.keeper,
      outsiders: [scene.buyer.keeper, scene.home.keeper, scene.yard.keeper, scene.truck.keeper],
      () => scene.clear.report("arrived", feb(25), ["MATE"]),
      () => scene.clear.report("arrived", feb(25), ["STRAY"]),
    )
    _ = traced(scene.case_id)
  })
}

test "keepers on a chain are sent the same replies whatever another property on it is called" {
  set_time_limit(5m)
  two_worlds.run(with_server, worlds => {
    scene = outbreak()
    owner = add_account("owner", "farmer")
    added = worlds.secretly_either(
      owner: owner.client,
      outsiders: [
        scene.buyer.keeper,
        scene.clear.keeper,
        scene.yard.keeper,
        scene.truck.keeper,
        anonymous(),
      ],
      () => post_place("property", "QA1", "Acacia", owner.id),
      () => post_place("property", "NZ999", "Zamia Station", owner.id),
    )

    // A calf goes there from Buyer Creek by truck, and then on to the yard.
    hidden = Site { id: added.int_at("id"), keeper: owner.client }
    scene.buyer.leave(feb(13), ["CALF"])
    for day, site in [scene.truck, hidden, scene.yard] { site.arrive(feb(13 + 2 * day), ["CALF"]) }

    // A heifer meets it there, and takes that contact to Clearwater.
    hidden.leave(feb(16), ["HEIFER"])
    scene.clear.arrive(feb(16), ["HEIFER"])
    expect traced(scene.case_id).int_at("properties.size") == 5
    expect notice_at(scene.clear).contact?.kind == "property"
    expect scene.buyer.report("arrived", feb(13), ["CALF"]).status() == 409
  })
}

// This finds each route by itself, including any that's added later.
test "each route keeps farmers apart" {
  set_time_limit(5m)

  // These are worked out from everyone's reports, as an arrival on one farm ends a stay on another.
  access_test.run(with_server, set_up_farmer, [
    :shared_table("edition"),
    :shared_table("stay"),
    :shared_table("last_place"),
    :shared_table("listing"),
  ])
}
