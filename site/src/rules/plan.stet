// What becomes of every old piece, and where every new part comes from. Other files can't write a
// Plan's fields, so the claims below hold for any plan that the page shows or prints.
import ./fit { Shop }
import ./layout { Layout }
import ./part { Batch }

// `count` pieces of `stock[from]` are each cut to this layout.
pub data Lot { from: Size, count: Size, layout: Layout }

// How many of the part of `needs[to]` the whole lot makes.
pub spec fn Lot.made(self, to: Int) -> Int {
  @layout.parts.sum(placed => if placed.to == to { @count } else { 0 })
}

pub type Plan {
  pub readonly stock: List<Batch>,
  pub readonly needs: List<Batch>,
  pub readonly shop: Shop,
  pub readonly lots: List<Lot>,
  pub readonly scrapped: List<Size>,
  pub readonly to_cut: List<Size>,
}
  claim @scrapped.size == @stock.size and @to_cut.size == @needs.size
  // Every part keeps the rules on size, thickness, grain and holes, and can be sawn out.
  claim every lot in @lots {
    lot.from < @stock.size and lot.layout.is_sound(@stock[lot.from].part.panel, @needs, @shop)
  }
  // Every piece is in one lot or in the scrap, and none is counted twice.
  claim every from in 0..@stock.size {
    @lots.sum(lot => if lot.from == from { lot.count } else { 0 }) + @scrapped[from]
      == @stock[from].count
  }
  // Every part that's needed is either salvaged or cut, and none is made to spare.
  claim every to in 0..@needs.size {
    @lots.sum(lot => lot.made(to)) + @to_cut[to] == @needs[to].count
  }

// No other new part has the code of `needs[to]`.
pub spec fn Plan.lists_once(self, to: Int) -> Bool {
  every other in 0..@needs.size {
    other == to or @needs[other].part.code != @needs[to].part.code
  }
}

// A plan begins by scrapping everything, and cutting everything anew.
pub fn Plan.new(stock: [Batch], needs: [Batch], shop: Shop) -> Plan {
  Plan {
    stock,
    needs,
    shop,
    lots: [],
    scrapped: stock.map(batch => batch.count),
    to_cut: needs.map(batch => batch.count),
  }
}

// Takes as many of the lot's pieces out of the scrap as there are, and as are still needed. Returns
// how many that was, which is 0 for a lot that breaks a rule.
pub fn Plan.salvage(edit self, lot: Lot) -> Size {
  require lot.from < @stock.size
  claim @stock == old @stock and @needs == old @needs and @shop == old @shop
  claim @scrapped == (old @scrapped).with_item_at(lot.from, old @scrapped[lot.from] - result)
  claim @lots == if result == 0 { old @lots } else { old @lots + [Lot { ..lot, count: result }] }

  // A sound lot isn't turned down, or cut short while there are pieces left and parts needed.
  claim if lot.layout.is_sound(@stock[lot.from].part.panel, @needs, @shop) {
    result == lot.count
      or (result < lot.count
        and (@scrapped[lot.from] == 0 or any placed in lot.layout.parts {
          @to_cut[placed.to] < lot.layout.copies_of(placed.to)
        }))
  }

  if not lot.layout.is_sound(@stock[lot.from].part.panel, @needs, @shop) { return 0 }

  count = min(min(lot.count, @scrapped[lot.from]), times_needed(lot.layout, @to_cut))
  if count == 0 { return 0 }

  prove every to in 0..@needs.size {
    Lot { ..lot, count }.made(to) == count * lot.layout.copies_of(to)
  }

  @lots.push(Lot { ..lot, count })
  @scrapped[lot.from] -= count
  @to_cut = less_made(@to_cut, Lot { ..lot, count })
  count
}

// How many pieces can be cut to this layout before one would make a part to spare.
fn times_needed(layout: Layout, to_cut: [Size]) -> Size {
  require not layout.parts.is_empty() and layout.parts.all(placed => placed.to < to_cut.size)
  claim every placed in layout.parts { result * layout.copies_of(placed.to) <= to_cut[placed.to] }
  claim any placed in layout.parts {
    (result + 1) * layout.copies_of(placed.to) > to_cut[placed.to]
  }

  scarcest = layout.parts.min_by(placed => to_cut[placed.to] / layout.copies_of(placed.to))
    else panic("a layout has a part")
  to_cut[scarcest.to] / layout.copies_of(scarcest.to)
}

fn less_made(to_cut: [Size], lot: Lot) -> List<Size> {
  claim result.size == to_cut.size
  claim every to in 0..to_cut.size {
    result[to] == to_cut[to] - lot.count * lot.layout.copies_of(to)
  }

  List.filled_by(to_cut.size, to => to_cut[to] - lot.count * lot.layout.copies_of(to))
}
