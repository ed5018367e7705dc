// Making and withdrawing reports, and the stays that they leave in the register.
import random
import tasks
import server/test_db
import /src/herds
import /src/main { with_server }
import /src/stays { Movement }
import ./helpers/rows { saved_stays }
import ./helpers/scenes { add_site, feb, home_buyer_and_yard, officer }

with main

// Each stay, with the transaction that wrote it.
fn stay_versions() -> Map<Text?, Text?> {
  Map.of(test_db.rows("select stay::text, xmin::text from stay"), row => (copy row[0], copy row[1]))
}

test "a late report splits a stay, and withdrawing it puts the stay back" {
  with_server(() => {
    farm = add_site("Home")
    farm.arrive(feb(1), ["a 1", "A1"])
    farm.arrive(feb(9), ["A-1"])
    late = farm.report("left", feb(5), ["A1"]).int_at("id")
    expect saved_stays() == ["A1 1 2027-02-01 2027-02-05", "A1 1 2027-02-09 9999-12-31"]

    expect farm.keeper.delete("/reports/{late}").status() == 204
    expect saved_stays() == ["A1 1 2027-02-01 9999-12-31"]
    expect farm.keeper.delete("/reports/{late}").status() == 404
    listed = farm.keeper.get("/places/{farm.id}/reports")
    expect listed.text_at("items.2.withdrawn_at").starts_with("2027-03-01")
  })
}

test "a report that can't be right is refused whole" {
  with_server(() => {
    farm = add_site("Home")
    for at in [
      "2027-03-01T09:30:00Z", "9999-01-01T00:00:00Z", "1970-01-01T00:00:00Z", "2027-02-01",
    ] {
      expect farm.report("left", at, ["A"]).status() == 400
    }

    expect farm.report("left", feb(1), []).status() == 400
    expect farm.report("left", feb(1), ["A", "?"]).status() == 400
    expect farm.report("left", feb(1), List.filled_by(5001, n => "A{n}")).status() == 400

    farm.leave("2027-02-01T10:00:00+10:00", ["A"])
    expect farm.report("arrived", feb(1), ["B", "A"]).status() == 409
    expect saved_stays() == ["A 1 1970-01-01 2027-02-01"]
  })
}

test "a report may be 9 minutes ahead but not 11, and a tag's spellings are one animal" {
  with_server(() => {
    home = add_site("Home")
    tags: List<Text> = ["982 0001", "982-0001", "9820001", "ab1"]
    expect home.report("arrived", "{Clock.now() + 11m}", tags).status() == 400
    added = home.report("arrived", "{Clock.now() + 9m}", tags)
    expect added.status() == 201 and added.int_at("animals") == 2

    listed = home.keeper.get("/places/{home.id}/reports")
    expect listed.int_at("items.size") == 1 and listed.int_at("items.0.id") == added.int_at("id")
    expect listed.json_at("items.0.tags") == `["9820001","AB1"]`
  })
}

// The database has its own copy of the rule for stays, and would refuse a report if they differed.
test "reports are accepted for hundreds of different histories, with gaps of about a day or a week" {
  // Each time is at one of these hours, or a microsecond later.
  hours = each(List.filled_by(7, n => 12 * n), [0, 12, 24, 144, 156, 168, 180, 192, 336])
  with_server(() => {
    sites = [
      add_site("Home"),
      add_site("Buyer"),
      add_site("Truck", "truck"),
      add_site("Yard", "saleyard"),
    ]
    var rng = random.new(1), movements = Map<(Int, Moment), Movement>()
    for _ in 0..80 {
      site = sites[rng.below(4)]
      at = herds.hour(hours[rng.below(hours.size)]) + 1us * rng.below(2)
      movement = copy movements.get_or_insert((site.id, at), Movement.all[rng.below(2)])
      tags = List.filled_by(400, n => "A{n}").filter(_ => rng.chance(0.06))
      expect site.report(movement.name, "{at}", tags).status() == 201
    }
  })
}

// The database would refuse a change that left any of a mob with the wrong stays.
test "as mobs split and mix, a report or a withdrawal rewrites only the stays that it changes" (
  seed: u32,
) {
  with_server(() => {
    sites = [add_site("Home"), add_site("Block"), add_site("Yard", "saleyard")]
    var rng = random.new(seed), in_force = List<Int>()
    for n in 0..16 {
      before = stay_versions()
      if n % 4 == 3 {
        id = in_force.remove(rng.below(in_force.size))
        expect officer().delete("/reports/{id}").status() == 204
      } else {
        (first, at) = (rng.below(3), herds.hour(20 * rng.below(20) + n))
        tags = List.filled_by(3 * rng.between(1, 3), number => "A{3 * first + number}")
        reply = sites[rng.below(3)].report(Movement.all[rng.below(2)].name, "{at}", tags)
        in_force.push(reply.int_at("id"))
      }

      expect stay_versions().all((stay, version) => not before.has(stay) or before[stay] == version)
    }
  })
}

test "the database agrees that a yard's arrival and departure pair up for just a week" {
  with_server(() => {
    (_, buyer, yard) = home_buyer_and_yard()
    yard.arrive(feb(1), ["A", "B"])
    buyer.arrive(feb(2), ["A", "B"])
    buyer.leave(feb(7), ["A", "B"])
    yard.leave(feb(8), ["A"])
    yard.leave("2027-02-08T00:00:00.000001Z", ["B"])
    expect saved_stays() == [
      "A 3 2027-02-01 2027-02-08",
      "A 2 2027-02-02 2027-02-07",
      "B 3 2027-02-01 2027-02-03",
      "B 2 2027-02-02 2027-02-07",
      "B 3 2027-02-07 2027-02-08",
    ]
  })
}

test "reports of the same animals that are sent at once all count" {
  with_server(() => {
    farms = ["One", "Two", "Three"].map(name => add_site(name))
    simulate(only: [], () => {
      _ = tasks.map_index(
        3,
        n => farms[n].arrive(feb(1 + 3 * n), if n == 1 { ["B", "A"] } else { ["A", "B"] }),
      )
    })

    expect saved_stays() == ["A", "B"].flat_map(tag => [
      "{tag} 1 2027-02-01 2027-02-04",
      "{tag} 2 2027-02-04 2027-02-07",
      "{tag} 3 2027-02-07 9999-12-31",
    ])
  })
}

test "a retry doesn't report twice, even if a reply is lost" {
  with_server(() => {
    var farm = add_site("Home")
    farm.keeper = farm.keeper.with_header("idempotency-key", "k")
    _ = simulate(only: [:lost_reply], () => farm.report("left", feb(1), ["A"]))
    farm.leave(feb(1), ["A"])
    expect farm.keeper.get("/places/{farm.id}/reports").int_at("items.size") == 1
  })
}
