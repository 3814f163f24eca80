// A job to look round before loading one's own. The wardrobe has lost 100 mm in height and width,
// and gained a divider, a thicker back, and drawer fronts whose grain runs the other way.
import ../rules/fit { Shop }
import ../rules/job { Job }
import ../rules/part { Batch, Part }
import ./parts_csv { read_parts }

pub const old_list: Str = embed "sample_old.csv"
pub const new_list: Str = embed "sample_new.csv"

const pieces_cut: List<Size> = [14, 8, 16, 28, 9, 10, 8, 32, 4]

pub const sample_job = Job {
  title: "Sample: Alder wardrobe, revision B to C",
  stock: List.filled_by(pieces_cut.size, i => Batch {
    part: parts_in(old_list)[i],
    count: pieces_cut[i],
  }),
  new_parts: parts_in(new_list),
  wardrobes: 12,
  // A browser with no saved job begins with these settings, and each job hands them to the next.
  shop: Shop { can_flip: false, can_make_several: true },
}

fn parts_in(list: Str) -> List<Part> {
  read_parts(list) catch _ { panic("the sample has a mistake") }
}
