// A stop on a truck or in a yard that's reported at only one end: the extra day and the week's
// limit.
import random
import /src/main { with_server }
import /src/stays { Movement }
import ./helpers/replies {
  animals_at, gone_from, listed_animals, listing_of, properties, still_at, traced,
}
import ./helpers/scenes {
  Sale, add_site, home_buyer_and_yard, june, june_case, june_sale, only_home, open_case,
}

with main

fn Sale.exposed_from(self) -> List<Text> { properties(@case_id, ["exposed_from"]) }

fn home_and_buyer(exposed_from: Str) -> List<Text> { only_home() + ["Buyer high {exposed_from}"] }

test "a buyer who knows only the day doesn't take an animal out of the sale, but a truck does" {
  with_server(() => {
    sale = june_sale()
    sale.yard.arrive(june(9, 18), ["A"])
    sale.buyer.arrive(june(10), ["A"])
    expect sale.exposed_from() == home_and_buyer(june(10, 8))

    sale.buyer.leave(june(10, 20), ["A"])
    expect listing_of(sale, "A") == gone_from("A", sale.buyer, june(10, 20))

    sale.truck.arrive(june(10, 6), ["A"])
    sale.truck.leave(june(10, 7), ["A"])
    expect sale.exposed_from() == only_home()
  })
}

test "a property's report that stands in for a yard's counts as just 24 hours later" {
  (at, expected) = each((june(9, 8), home_and_buyer(june(10, 8))), (june(9, 7, 59), only_home()))
  with_server(() => {
    sale = june_sale()
    sale.yard.arrive(june(8, 18), ["A"])
    sale.buyer.arrive(at, ["A"])
    expect sale.exposed_from() == expected
  })
}

test "an animal that's never reported out of a yard misses a sale more than a week later" {
  with_server(() => {
    sale = june_sale()
    sale.buyer.arrive(june(3), ["A"])
    sale.yard.arrive(june(3, 7), ["A"])
    expect sale.exposed_from() == only_home()
  })
}

test "it meets a sale just a week later, and is listed on the property where it still is" {
  with_server(() => {
    sale = june_sale()
    sale.buyer.arrive(june(3), ["A"])
    sale.yard.arrive(june(3, 8), ["A"])
    expect sale.exposed_from() == home_and_buyer(june(10, 8))
    expect listing_of(sale, "A") == still_at("A", sale.buyer)
  })
}

test "an animal is among its buyer's, whatever a truck or a yard says of the day that it came" {
  with_server(() => {
    sale = june_sale()
    var rng = random.new(1), tags = List.filled_by(100, n => "A{n.zero_pad(2)}")
    sale.buyer.arrive(june(10, 12), tags)
    sale.yard.arrive(june(10, 9), tags)
    for hour in 0..24 by 2 {
      site = if rng.chance(0.5) { sale.yard } else { sale.truck }
      some_tags = tags.filter(_ => rng.chance(0.1))
      expect site.report(Movement.all[rng.below(2)].name, june(10, hour), some_tags).status() == 201
    }

    path = "/cases/{sale.case_id}/animals?last_place_id={sale.buyer.id}&limit=100"
    _ = traced(sale.case_id)
    expect animals_at(path) == tags.map(tag => still_at(tag, sale.buyer))
  })
}

test "a departure from a yard reaches back a week, or to its arrival however long before" {
  with_server(() => {
    sale = june_sale()
    sale.yard.leave(june(20, 17), ["A"])
    sale.buyer.arrive(june(20, 19), ["A"])
    expect sale.exposed_from() == only_home()

    sale.yard.arrive(june(1, 7), ["A"])
    expect sale.exposed_from() == home_and_buyer(june(20, 19))
  })
}

// README.md gives this as a limit.
test "a yard that reports an animal in twice loses a contact between, until the repeat is withdrawn" {
  with_server(() => {
    (home, buyer, yard) = home_buyer_and_yard()
    truck = add_site("Truck", "truck")
    yard.arrive(june(10, 8), ["S"])
    repeat = yard.report("arrived", june(10, 14), ["S"]).int_at("id")
    yard.leave(june(10, 16), ["S"])
    truck.arrive(june(10, 9), ["S"])
    truck.leave(june(10, 10), ["S"])
    home.arrive(june(10, 18), ["S"])

    yard.arrive(june(10, 11), ["A"])
    yard.leave(june(10, 12), ["A"])
    buyer.arrive(june(10, 13), ["A"])
    id = open_case(june_case(home))
    expect properties(id) == only_home()

    expect yard.keeper.delete("/reports/{repeat}").status() == 204
    expect properties(id) == home_and_buyer(june(10, 13))
  })
}

test "a sick animal that's found in a yard stays there past the week, in its own case" {
  with_server(() => {
    (home, buyer, yard) = home_buyer_and_yard()
    yard.arrive(june(10, 8), ["S"])
    id = open_case(june_case(yard, found_at: june(10, 12)))
    yard.arrive(june(24, 8), ["A"])
    yard.leave(june(24, 16), ["A"])
    buyer.arrive(june(24, 18), ["A"])
    expect properties(id, ["exposed_from"]) == ["Buyer high {june(24, 18)}"]
    expect listed_animals(id, [home, buyer, yard]) == [still_at("A", buyer), still_at("S", yard)]
  })
}
