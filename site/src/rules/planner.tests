import ./panel { Length, Panel }

fn board(code: Str, length: Length) -> Part {
  Part { code, name: "", quantity: 2, panel: Panel { length, width: 400, thickness: 18 } }
}

fn example() -> Job {
  Job {
    stock: [
      Batch { part: board("long", 900), count: 5 },
      Batch { part: board("shelf", 600), count: 3 },
    ],
    new_parts: [board("shelf", 600), board("top", 800)],
    wardrobes: 2,
  }
}

fn outline(job: Job) -> List<Text> {
  plan = propose(job, all_fits(job.old_parts(), job.new_parts, job.shop))
  plan.lots
    .map(lot => "{plan.stock[lot.from].part.code}>{plan.needs[lot.to].part.code} {lot.count}")
    .sorted()
}

test "the long pieces go to the part that only they can make" {
  expect outline(example()) == ["long>shelf 1", "long>top 4", "shelf>shelf 3"]
}

test "a piece keeps its role when another would do as well" {
  job = Job {
    ..example(),
    stock: [Batch { part: board("b", 600), count: 2 }],
    new_parts: [board("a", 600), board("b", 600)],
  }

  expect outline(job) == ["b>b 2"]
}

test "of two pieces that take the same work, the smaller is used" {
  job = Job { ..example(), new_parts: [board("short", 500)], wardrobes: 1 }
  expect outline(job) == ["shelf>short 2"]
}

test "an override is followed exactly, and the rest is planned round it" {
  var job = example()
  job.overrides.set("long", "shelf", 3)
  expect outline(job) == ["long>shelf 3", "long>top 2", "shelf>shelf 1"]
  job.overrides.set("long", "top", 0)
  job.overrides.set("shelf", none, 3)
  expect outline(job) == ["long>shelf 3"]
}

test "an override can't put a piece in a larger part, or use pieces that don't exist" {
  var job = example()
  job.overrides.set("shelf", "top", 3)
  job.overrides.set("gone", "top", 3)
  job.overrides.set("long", "gone", 3)
  job.overrides.set("shelf", "shelf", 50)
  expect outline(job) == outline(example())
}

test "pieces that an impossible override names are still free for another part" {
  var job = example()
  job.overrides.set("shelf", "top", 3)
  expect outline(job) == ["long>shelf 1", "long>top 4", "shelf>shelf 3"]
}

test "pieces beyond what an override's part needs are still free for another part" {
  var job = example()
  job.overrides.set("long", "top", 5)
  expect outline(job) == ["long>shelf 1", "long>top 4", "shelf>shelf 3"]
}
