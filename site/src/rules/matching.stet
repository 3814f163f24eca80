// Shares out a supply among demands at the least total cost, by successive shortest paths. A greedy
// choice isn't enough, since a piece that suits two parts may be the only one to suit the second.

// Costs are compared field by field, so each later field only settles ties.
pub data Cost { first: Int = 0, second: Int = 0, third: Int = 0, fourth: Int = 0 }
Cost is Ordered

fn Cost.plus(self, other: Cost, times: Int = 1) -> Cost {
  Cost {
    first: @first + times * other.first,
    second: @second + times * other.second,
    third: @third + times * other.third,
    fourth: @fourth + times * other.fourth,
  }
}

// A way to meet demand `to` from supply `from`. It's worth using if its cost is below zero.
pub data Route { from: Size, to: Size, cost: Cost }

// The cheapest known way to reach a supply or a demand, and the last route on it. A supply that has
// some to spare needs no route.
data Reach { cost: Cost, by: Size? }

// `more` are the routes that will carry more, from the demand back to the spare supply. `less` are
// the routes between them, which give up as much.
data Chain { more: List<Size> = [], less: List<Size> = [] }

type Network { routes: [Route], spare: List<Size>, unmet: List<Size>, carried: List<Size> }

// Returns how many to send by each route.
pub fn cheapest_counts(supply: [Size], demand: [Size], routes: [Route]) -> List<Size> {
  var network = Network {
    routes,
    spare: supply,
    unmet: demand,
    carried: List.filled(routes.size, 0),
  }

  while network.cheapest_chain() is some(chain) { network.send(chain) }

  network.carried
}

fn Network.send(edit self, chain: Chain) {
  to = @routes[chain.more[0]].to
  from = @routes[chain.more[chain.more.size - 1]].from
  var count = min(@spare[from], @unmet[to])
  for route in chain.less { count = min(count, @carried[route]) }

  @spare[from] -= count
  @unmet[to] -= count
  for route in chain.more { @carried[route] += count }
  for route in chain.less { @carried[route] -= count }
}

fn Network.cheapest_chain(self) -> Chain? {
  (supplies, demands) = @reach_everything()
  var ends = List<Reach>()
  for to, reach in demands {
    if @unmet[to] > 0 and reach is some(end) and end.cost < Cost {} { ends.push(end) }
  }

  var chain = Chain {}, step = (try ends.min_by(end => end.cost)).by
  while step is some(route) {
    chain.more.push(route)
    given_up = supplies[@routes[route].from]?.by else break
    chain.less.push(given_up)
    step = demands[@routes[given_up].to]?.by
  }

  chain
}

// Bellman and Ford's search, in which a route that carries something can also be taken backward.
fn Network.reach_everything(self) -> (List<Reach?>, List<Reach?>) {
  var supplies =
    @spare.map(count => if count > 0 { some(Reach { cost: Cost {}, by: none }) } else { none })
  var demands: List<Reach?> = List.filled(@unmet.size, none)
  var has_improved = true
  while has_improved {
    has_improved = false
    for by, route in @routes {
      if supplies[route.from] is some(reach) {
        if improve(edit demands[route.to], reach.cost.plus(route.cost), by) { has_improved = true }
      }

      if @carried[by] > 0 and demands[route.to] is some(reach) {
        if improve(edit supplies[route.from], reach.cost.plus(route.cost, times: -1), by) {
          has_improved = true
        }
      }
    }
  }

  (supplies, demands)
}

fn improve(edit best: Reach?, cost: Cost, by: Size) -> Bool {
  if best is some(known) and known.cost <= cost { return false }
  best = Reach { cost, by }
  true
}
