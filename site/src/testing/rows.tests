// Rows of parts lists.

// This is written out, and not taken from the page, so that a slip in the page's list would show.
pub const headings = "code,name,quantity,material,length,width,thickness,grain,edges,holes\n"

// With three of these cut, each makes an A and a B of `three_parts`.
pub const sides = "S,Side,1,Oak,2100,580,18,l,,"

pub const three_parts =
  "A,Divider,3,Oak,1400,580,18,l,,\nB,Base,3,Oak,690,580,18,l,,\nC,Top,2,Oak,1000,580,18,l,,"

pub fn drilled_side(holes: Str, code: Str = "S", name: Str = "Side") -> Text {
  "{code},{name},1,Oak,700,400,18,lengthwise,,{holes}"
}

// Plain parts with no name, each from its code, quantity and length.
pub fn boards(parts: [(Str, Int, Int)], width: Int = 500) -> Text {
  parts.map(it => "{it.0},,{it.1},Oak,{it.2},{width},18,lengthwise,,\n").join("")
}
