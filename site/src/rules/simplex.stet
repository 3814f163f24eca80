// Finds the mix of recipes that's worth the most, when there's a limit on each thing that they use
// and an amount may be a fraction. It's the revised simplex method, so recipes can be added as it
// goes, and its prices say which would be worth adding.

// `uses` has the number of each limited thing, as often as the recipe uses it.
pub data Recipe { worth: F64, uses: List<Size> }

// Smaller gains, steps and entries than these are put down to rounding.
const least_gain = 0.001
const least_step = 0.000_000_1
const least_entry = 0.000_000_000_001

// Each row of `inverse` belongs to the recipe that's in that place of `chosen`, or to something
// that's left over if that's none.
pub type Mix {
  recipes: List<Recipe>,
  chosen: List<Size?>,
  amounts: List<F64>,
  inverse: List<List<F64>>,
  // What one more of each thing would be worth.
  pub readonly prices: List<F64>,
}

pub fn Mix.new(limits: [Size]) -> Mix {
  size = limits.size
  Mix {
    recipes: [],
    chosen: List.filled(size, none),
    amounts: limits.map(limit => F64(limit)),
    inverse: List.filled_by(size, row => List.filled_by(size, i => if i == row {
      1.0
    } else {
      0.0
    })),
    prices: List.filled(size, 0.0),
  }
}

pub fn Mix.add(edit self, take recipe: Recipe) { @recipes.push(recipe) }

fn Mix.gain(self, recipe: Recipe) -> F64 { recipe.worth - recipe.uses.sum(thing => @prices[thing]) }

pub fn Mix.would_gain(self, recipe: Recipe) -> Bool { @gain(recipe) > least_gain }

// Each recipe that's in the mix, by the order that they were added in, with its amount.
pub fn Mix.contents(self) -> List<(Size, F64)> {
  var found = List<(Size, F64)>()
  for row, chosen in @chosen {
    if chosen is some(recipe) and @amounts[row] > least_step { found.push((recipe, @amounts[row])) }
  }

  found
}

// Ties can send the method round in a circle, so it has only so many steps. The mix keeps the
// limits after each.
pub fn Mix.improve(edit self) {
  for _ in 0..20 * @chosen.size {
    var best: Size? = none, most = least_gain
    for i, recipe in @recipes {
      gain = @gain(recipe)
      if gain > most {
        best = i
        most = gain
      }
    }

    // If a thing's price is below zero, it pays to leave some over.
    if @prices.find_where(price => -price > most) is some(thing) {
      @bring_in(none, [thing], -@prices[thing])
    } else {
      recipe = best else return
      @bring_in(recipe, copy @recipes[recipe].uses, most)
    }
  }
}

// Raises the amount of a recipe until something else in the mix runs out, and gives it that place.
fn Mix.bring_in(edit self, recipe: Size?, uses: [Size], gain: F64) {
  rates = @inverse.map(row => uses.sum(thing => row[thing]))
  var leaving: Size? = none, amount = 0.0
  for row, rate in rates {
    if rate > least_step and (leaving is none or @amounts[row] / rate < amount) {
      leaving = row
      amount = @amounts[row] / rate
    }
  }

  place = leaving else return
  pivot = @inverse[place].map(entry => entry / rates[place])

  // Most of the entries are zero.
  columns = List.filled_by(pivot.size, i => i).filter(i => pivot[i].abs() > least_entry)
  for row, rate in rates {
    if rate.abs() <= least_entry { continue }
    @amounts[row] = max(0.0, @amounts[row] - rate * amount)
    edit entries = @inverse[row]
    for i in columns { entries[i] -= rate * pivot[i] }
  }

  for i in columns { @prices[i] += gain * pivot[i] }

  @chosen[place] = recipe
  @amounts[place] = amount
  @inverse[place] = pivot
}
