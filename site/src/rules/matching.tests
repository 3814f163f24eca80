import random

fn route(from: Size, to: Size, first: Int) -> Route { Route { from, to, cost: Cost { first } } }

test "the best single pairing is given up when that lets two be made" {
  routes = [route(0, 0, -10), route(0, 1, -8), route(1, 0, -9)]
  expect cheapest_counts([4, 3], [4, 9], routes) == [1, 3, 3]
}

test "nothing is sent when there's nothing to send" {
  expect cheapest_counts([], [], []).is_empty()
  expect cheapest_counts([0], [5], [route(0, 0, -1)]) == [0]
}

// Tries every count on every route.
fn least_cost(take supply: List<Size>, take demand: List<Size>, routes: [Route]) -> Cost {
  first = routes.first() else return Cost {}
  var least = least_cost(supply, demand, routes[1..])
  for count in 1..=min(supply[first.from], demand[first.to]) {
    supply[first.from] -= 1
    demand[first.to] -= 1
    cost = least_cost(supply, demand, routes[1..]).plus(first.cost, times: count)
    if cost < least { least = cost }
  }

  least
}

test "no other sharing costs less" {
  var rng = random.new(2)
  for _ in 0..300 {
    supply: List<Size> = List.filled_by(3, _ => rng.below(4))
    demand: List<Size> = List.filled_by(3, _ => rng.below(4))
    var routes = List<Route>()
    for pair in 0..9 {
      cost = Cost { first: -rng.below(4), second: rng.below(3), third: rng.below(3) }
      if rng.below(3) > 0 { routes.push(Route { from: pair / 3, to: pair % 3, cost }) }
    }

    var total = Cost {}, sent = [0; 3], received = [0; 3]
    for i, count in cheapest_counts(supply, demand, routes) {
      total = total.plus(routes[i].cost, times: count)
      sent[routes[i].from] += count
      received[routes[i].to] += count
    }

    for i in 0..3 { expect sent[i] <= supply[i] and received[i] <= demand[i] }

    expect total == least_cost(supply, demand, routes)
  }
}
