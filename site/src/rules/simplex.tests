import random

test "a recipe that's added later can push out one that was the best" {
  var mix = Mix([3, 4])
  mix.add(Recipe { worth: 10.0, uses: [0] })
  mix.improve()
  expect mix.contents() == [(0, 3.0)] and mix.prices == [10.0, 0.0]

  better = Recipe { worth: 14.0, uses: [0, 1, 1] }
  expect mix.would_gain(better)
  mix.add(better)
  mix.improve()
  expect mix.contents() == [(0, 1.0), (1, 2.0)] and mix.prices == [10.0, 2.0]
}

// If no recipe is worth more than what it uses, no mix is worth more than all the things are.
test "the mix keeps its limits, and its prices show that none is better" {
  var rng = random.new(1)
  for _ in 0..300 {
    limits: List<Size> = List.filled_by(1 + rng.below(8), _ => rng.below(6))
    recipes = List.filled_by(rng.below(20), _ => Recipe {
      worth: F64(rng.below(50)),
      uses: List.filled_by(1 + rng.below(5), _ => rng.below(limits.size)),
    })

    var mix = Mix(limits), unused = limits.map(limit => F64(limit)), worth = 0.0
    for recipe in recipes { mix.add(recipe) }

    mix.improve()
    for (i, amount) in mix.contents() {
      worth += amount * recipes[i].worth
      for thing in recipes[i].uses { unused[thing] -= amount }
    }

    for thing, limit in limits { worth -= F64(limit) * mix.prices[thing] }

    expect unused.all(left => left > -0.0001) and mix.prices.all(price => price > -0.01)
    expect worth.abs() < 0.001 and not recipes.any(recipe => mix.would_gain(recipe))
  }
}
