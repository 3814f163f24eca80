import ./panel { Panel }

pub type Count = Int where 0 <= it <= 99_999, "Enter a whole number from 0 to 99,999."

// One line of a parts list. `quantity` is how many go into one wardrobe.
pub data Part { key code: Text, name: Text, quantity: Size, panel: Panel }

pub fn Part.title(self) -> Text { "{@code} {@name}".trim() }

// What the plan takes for granted about a part, beyond its type. It leaves out the limits on a
// hole's size, since a job that was saved before there were any has to open.
pub fn Part.is_well_formed(self) -> Bool {
  not @code.is_empty()
    and Count.of(@quantity) is not none
    and @panel.holes.all(hole => 0 <= hole.x <= @panel.length and 0 <= hole.y <= @panel.width)
}

// Counts, overrides and tickets all name a part by its code.
pub spec fn codes_differ(parts: [Part]) -> Bool {
  every later in 0..parts.size {
    every earlier in 0..later { parts[earlier].code != parts[later].code }
  }
}

pub fn are_well_formed(parts: [Part]) -> Bool {
  claim result == (codes_differ(parts) and every part in parts { part.is_well_formed() })

  for i, part in parts {
    if not part.is_well_formed() or parts[..i].any(other => other.code == part.code) {
      return false
    }
  }

  true
}

// So many of one part, either on the shop floor or wanted there.
pub data Batch { part: Part, count: Size }

pub fn position_of(code: Str, batches: [Batch]) -> Size? {
  batches.find_where(batch => batch.part.code == code)
}
