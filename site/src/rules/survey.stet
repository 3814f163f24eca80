// What's known of each old part before any count is. It's slow to find, so the page keeps it for as
// long as the lists and the settings stay the same.
import ./blank { Blank }
import ./fit { Shop }
import ./layout { Layout, Placed }
import ./part { Part }
import ./search { Fit, best_fit }

// There's a row of `fits` for each old part, with a Fit for each new part, and a blank for each if
// a piece may make several parts.
pub data Survey { fits: List<List<Fit>>, blanks: List<Blank> }

pub fn Survey.new(old_parts: [Part], new_parts: [Part], shop: Shop) -> Survey {
  fits = old_parts.map(piece => new_parts.map(part => best_fit(piece.panel, part.panel, shop)))
  var blanks = List<Blank>()
  if shop.can_make_several {
    for from, piece in old_parts { blanks.push(Blank(piece, new_parts, fits[from], shop)) }
  }

  Survey { fits, blanks }
}

// The best way to make just new part number `to` of old part number `from`, if there is one.
pub fn Survey.layout_of_one(self, from: Size, to: Size) -> Layout? {
  :possible(at, _) = @fits[from][to] else return none
  Layout { parts: [Placed { to, at }] }
}
