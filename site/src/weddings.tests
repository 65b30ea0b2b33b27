test "every wedding has two loops, and gates that are mounted both ways" {
  stops = each(Wedding.all).layout().tangle.stops
  expect stops.count(stop => stop is :spring(_)) == 2
  expect stops.any(stop => stop is :gate(one) and one.is_reversed)
  expect stops.any(stop => stop is :gate(one) and not one.is_reversed)
}

test "no house has two mailboxes" {
  houses = routes.houses(each(Wedding.all).layout().tangle)
  expect Set.of(houses).size == houses.size
}

test "every chute is drawn from its stop to the one that it leads to" {
  layout = each(Wedding.all).layout()
  expect layout.places[layout.tangle.feed.to] == first_gate
  for index, stop in layout.tangle.stops {
    chutes = match stop {
      :gate(one) => [one.left, one.right]
      :spring(one) => [one.up, one.down]
      :mailbox(_) => continue
    }

    for chute in chutes {
      expect layout.curves[chute.id].at(0.0).svg() == layout.places[index].svg()
      expect layout.curves[chute.id].at(1.0).svg() == layout.places[chute.to].svg()
    }
  }
}

test "a gate's left chute sets off to the left, and its right one to the right" {
  layout = each(Wedding.all).layout()
  for index, stop in layout.tangle.stops {
    :gate(one) = stop else continue
    expect layout.curves[one.left.id].at(0.1).x < layout.places[index].x
    expect layout.curves[one.right.id].at(0.1).x > layout.places[index].x
  }
}
