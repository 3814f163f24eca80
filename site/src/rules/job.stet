// Everything that the supervisor has entered. The plan is worked out from this.
import ./fit { Shop }
import ./overrides { Overrides }
import ./part { Batch, Count, Part }

pub data Job {
  title: Text = "",
  // The old design's parts, with how many of each have been cut.
  stock: List<Batch> = [],
  new_parts: List<Part> = [],
  wardrobes: Count = 1,
  shop: Shop = Shop {},
  overrides: Overrides = Overrides {},
}

pub fn Job.old_parts(self) -> List<Part> { @stock.map(batch => batch.part) }

pub fn Job.needs(self) -> List<Batch> {
  @new_parts.map(part => Batch { part, count: part.quantity * @wardrobes })
}
