// Everything that the supervisor has entered. The plan is worked out from this.
import ./fit { Shop }
import ./overrides { Overrides }
import ./part { Batch, Count, Part, are_well_formed, codes_differ }

pub data Job {
  title: Text = "",
  // The old design's parts, with how many of each have been cut.
  stock: List<Batch> = [],
  new_parts: List<Part> = [],
  wardrobes: Count = 1,
  shop: Shop = Shop {},
  overrides: Overrides = Overrides {},
}

pub fn Job.old_parts(self) -> List<Part> { @stock.map(batch => batch.part) }

pub fn Job.needs(self) -> List<Batch> {
  claim result.map(need => need.part) == @new_parts
  claim every need in result { need.count == need.part.quantity * @wardrobes }

  @new_parts.map(part => Batch { part, count: part.quantity * @wardrobes })
}

pub table Design | word: Str {
  previous       | "old"
  revised        | "new"
}

pub fn Job.parts(self, design: Design) -> List<Part> {
  if design == :previous { @old_parts() } else { @new_parts }
}

// The page's own edits keep this true, but what's in the browser's storage could be anything.
pub fn Job.is_well_formed(self) -> Bool {
  ids = @overrides.all.map(override => override.id())
  are_well_formed(@old_parts()) and are_well_formed(@new_parts) and Set.of(ids).size == ids.size
}

pub fn Job.pieces_cut(self, code: Str) -> Size {
  @stock.first_where(batch => batch.part.code == code)?.count else 0
}

pub fn Job.set_pieces_cut(edit self, code: Str, count: Size) {
  for edit batch in @stock {
    if batch.part.code == code { batch.count = count }
  }
}

// Counts every old part as cut for this many wardrobes.
pub fn Job.fill_pieces_cut(edit self, wardrobes: Count) {
  for edit batch in @stock { batch.count = batch.part.quantity * wardrobes }
}

// Replaces a design's parts. Counts and overrides stay with the codes that are still there.
pub fn Job.set_parts(edit self, design: Design, parts: [Part]) {
  claim @parts(design) == parts
  claim if design == :previous { @new_parts == old @new_parts } else { @stock == old @stock }

  match design {
    :previous => @stock = parts.map(part => Batch { part, count: @pieces_cut(part.code) })
    :revised => @new_parts = parts
  }

  codes = parts.map(part => part.code)
  match design {
    :previous => @overrides.all.retain(override => codes.has(override.piece()))
    :revised => @overrides.keep_parts(codes)
  }
}

pub fn Job.has_lists_of(self, other: Job) -> Bool {
  @old_parts() == other.old_parts() and @new_parts == other.new_parts
}

// Takes a list that the supervisor has loaded. Over the sample, it starts a new job.
pub fn Job.load_list(edit self, design: Design, parts: [Part], sample: Job) {
  spec was = old self
  spec was_sample = was.has_lists_of(sample)
  claim @parts(design) == parts and @shop == was.shop

  // Nothing that was made up for the sample is left.
  claim if was_sample {
    (every batch in @stock { batch.count == 0 })
      and @overrides.all.is_empty()
      and every other: Design { other == design or @parts(other).is_empty() }
  }

  claim @title == if was_sample and was.title == sample.title { "" } else { was.title[..] }
  claim @wardrobes
    == if was_sample and was.wardrobes == sample.wardrobes { 1 } else { was.wardrobes }

  // Her own job keeps its other list, and the count of each code that's still there.
  claim if not was_sample {
    (every batch in @stock {
      design == :revised or batch.count == was.pieces_cut(batch.part.code)
    }) and if design == :previous { @new_parts == was.new_parts } else { @stock == was.stock }
  }

  if @has_lists_of(sample) {
    var fresh = Job { shop: @shop }
    if @title != sample.title { fresh.title = @title }
    if @wardrobes != sample.wardrobes { fresh.wardrobes = @wardrobes }
    self = fresh
  }

  @set_parts(design, parts)
}

// Adds a part, or puts it in place of `replacing`, which hands on its count and its overrides.
// Returns false, and changes nothing, if another part has its code, or if `replacing` is no longer
// listed as it was.
pub fn Job.put_part(edit self, design: Design, replacing: Part?, part: Part) -> Bool {
  spec is_current = if replacing is some(shown) { (old @parts(design)).has(shown) } else { true }
  spec is_code_free = replacing?.code == part.code
    or every other in old @parts(design) { other.code != part.code }
  claim if codes_differ(old @parts(design)) { codes_differ(@parts(design)) }
  claim result == (is_current and is_code_free)
  claim if result { @parts(design).has(part) } else { identical(self, old self) }

  // Nothing is lost but the very part that the supervisor was looking at.
  claim every other in old @parts(design) { replacing == other or @parts(design).has(other) }

  var parts = @parts(design)
  if replacing?.code != part.code and parts.any(other => other.code == part.code) { return false }
  if replacing is some(shown) {
    at = parts.find(shown) else return false
    @rename(design, shown.code, part.code)
    parts[at] = part
  } else {
    parts.push(part)
  }

  @set_parts(design, parts)
  true
}

fn Job.rename(edit self, design: Design, from: Str, to: Str) {
  for edit batch in @stock {
    if design == :previous and batch.part.code == from { batch.part.code = to }
  }

  match design {
    :previous => @overrides.rename_piece(from, to)
    :revised => @overrides.rename_part(from, to)
  }
}

pub fn Job.remove_part(edit self, design: Design, code: Str) {
  claim every part: Part {
    @parts(design).has(part) == ((old @parts(design)).has(part) and part.code != code)
  }

  claim if codes_differ(old @parts(design)) { codes_differ(@parts(design)) }

  @set_parts(design, @parts(design).filter(part => part.code != code))
}
