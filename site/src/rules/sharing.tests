import random
import ../lists/sample { sample_job }
import ../testing/jobs { job_of, outline_of, plan_of, stacks_in }
import ../testing/offcuts { throws_away }
import ../testing/random_jobs { crowded_job, drilling_job }
import ../testing/rows { sides }
import ./job { Job }
import ./outcome { Stack, all_stacks, area_saved }
import ./panel { Hole }
import ./part { Batch }

fn shelves(quantity: Int) -> Job {
  job_of("S,Side,1,Oak,2100,580,18,l,L1,", "H,Shelf,{quantity},Oak,500,560,18,l,L1,", cut: 5)
}

test "five sides make twenty shelves with no edge to finish, and none to spare" {
  expect outline_of(shelves(20)) == ["5 S>H+H+H+H"]
  expect stacks_in(shelves(20))[0].pairings.all(pairing => pairing.work.to_finish.is_empty())
  expect outline_of(shelves(18)) == ["4 S>H+H+H+H", "1 S>H+H"]
  expect outline_of(shelves(8)) == ["2 S>H+H+H+H", "3 S>"]

  var job = shelves(20)
  job.shop.can_make_several = false
  expect outline_of(job) == ["5 S>H", "cut 15 H"]
}

test "shelves that are there already are used as they are, and the sides are scrapped whole" {
  var job = shelves(20)
  job.stock.push(Batch { part: job.new_parts[0], count: 20 })
  expect outline_of(job) == ["5 S>", "20 H>H"] and stacks_in(job)[1].fate() == :reuse
}

test "one cut makes two shelves, if there's room for the kerf" {
  var job = job_of("T,Top,1,Oak,1004,400,18,l,W1 W2,", "H,Shelf,2,Oak,500,400,18,l,W1 W2,")
  stack = stacks_in(job)[0]
  expect stack.cuts.size == 1 and stack.pairings.map(it => it.work.to_finish) == [[:w2], [:w1]]
  job.shop.kerf = 4.01
  expect outline_of(job) == ["1 T>H", "cut 1 H"]
  job.shop.kerf = 0
  job.stock[0].part.panel.length = 1000
  expect outline_of(job) == ["1 T>H+H"]
}

test "a door makes 8 fronts, or 10 across its grain, or 12 blocks" {
  (row, left) = each(
    ("F,Front,20,Oak,417,180,18,lengthwise,,", "cut 12 F"),
    ("F,Front,20,Oak,417,180,18,crosswise,,", "cut 10 F"),
    ("K,Block,20,Oak,100,100,18,any,,", "cut 8 K"),
  )
  expect outline_of(job_of("D,Door,1,Oak,2016,497,18,lengthwise,,", row))[1..] == [left]
}

test "shelves go on each side of an unwanted hole, and one keeps a hole that's wanted" {
  top = "T,Top,1,Oak,1100,400,18,l,,550 200 35"
  expect outline_of(job_of(top, "H,Shelf,2,Oak,529.5,400,18,l,,")) == ["1 T>H+H"]
  expect outline_of(job_of(top, "H,Shelf,2,Oak,529.51,400,18,l,,")) == ["1 T>", "cut 2 H"]

  job = job_of("T,Top,1,Oak,1004,400,18,l,,100 150 8", "H,Shelf,2,Oak,500,400,18,l,,100 150 8")
  expect stacks_in(job)[0].pairings.map(it => it.work.to_drill)
    == [[], [Hole { x: 100, y: 150, diameter: 8 }]]
}

test "a side makes two different parts, or two smaller ones if they save more than a larger" {
  expect outline_of(job_of(sides, "A,,1,Oak,1400,580,18,l,,\nB,,1,Oak,690,580,18,l,,"))
    == ["1 S>A+B"]
  expect outline_of(job_of(sides, "A,,1,Oak,1100,580,18,l,,\nB,,2,Oak,1040,580,18,l,,"))
    == ["1 S>B+B", "cut 1 A"]
}

test "small parts are left to the pieces that can make nothing else" {
  rows = "A,,1,Oak,1500,580,18,l,,\nB,,2,Oak,1040,580,18,l,,"
  job = job_of("{sides}\nT,Top,1,Oak,2100,580,18,l,,1050 290 5", rows)
  expect outline_of(job) == ["1 S>A", "1 T>B+B"]
}

test "several parts never save less than one, and the lists' order changes nothing" {
  set_time_limit(120s)
  var rng = random.new(12), better = 0
  for _ in 0..150 {
    var job = crowded_job(edit rng)
    plan = plan_of(job)
    stacks = all_stacks(plan).sorted_by(stack => stack.id())
    expect Set.of(stacks.map(stack => stack.id())).size == stacks.size

    rng.shuffle(edit job.stock)
    rng.shuffle(edit job.new_parts)
    expect stacks_in(job).sorted_by(stack => stack.id()) == stacks

    job.shop.can_make_several = false
    expect area_saved(plan) >= area_saved(plan_of(job))
    if area_saved(plan) > area_saved(plan_of(job)) { better += 1 }
  }

  expect better > 75
}

test "a part that takes one cut from a piece of its own isn't sawn out of an offcut" {
  var job = sample_job
  job.new_parts.append(job_of(sides, "TF,Tray,1,Oak,180,450,18,l,W1,90 415 5").new_parts)
  expect stacks_in(job).all(stack => stack.piece.code == "DF" or not stack.makes("TF"))
}

test "no piece or offcut is thrown away that could make a part on the cut list" {
  set_time_limit(120s)
  is_drilling = each(false, true)
  var rng = random.new(13), asked = 0
  for _ in 0..200 {
    job = if is_drilling { drilling_job(edit rng) } else { crowded_job(edit rng) }
    plan = plan_of(job)
    for stack in all_stacks(plan) {
      for to, part in job.new_parts {
        if plan.to_cut[to] == 0 { continue }
        expect not throws_away(stack, part, job.shop)
        asked += 1
      }
    }
  }

  expect asked > 500
}

// The most length that can be cut from these pieces, with `room` left in the first, by trying every
// way. Each length includes a kerf of 4.
fn most_length(pieces: [Int], room: Int, lengths: [Int], edit needed: List<Int>, from: Int) -> Int {
  var most = if pieces.size > 1 {
    most_length(pieces[1..], pieces[1], lengths, edit needed, 0)
  } else {
    0
  }

  for i in from..lengths.size {
    if needed[i] == 0 or lengths[i] > room { continue }
    needed[i] -= 1
    most =
      max(most, lengths[i] - 4 + most_length(pieces, room - lengths[i], lengths, edit needed, i))
    needed[i] += 1
  }

  most
}

test "small jobs of one width nearly always save as much as trying every plan does" {
  set_time_limit(120s)
  var rng = random.new(5), short_jobs = 0, lost = 0, possible = 0
  for _ in 0..300 {
    var pieces = List<Int>()
    var lengths = List<Int>()
    var needed = List<Int>()
    var old_rows = ""
    var new_rows = ""
    for i in 0..1 + rng.below(2) {
      (length, count) = (1000 + rng.below(1200), 1 + rng.below(2))
      old_rows.add("O{i},,{count},Oak,{length},500,18,l,,\n")
      pieces.grow_by(count, length + 4)
    }

    for i in 0..2 + rng.below(3) {
      (length, count) = (300 + rng.below(1100), 1 + rng.below(3))
      new_rows.add("N{i},,{count},Oak,{length},500,18,l,,\n")
      lengths.push(length + 4)
      needed.push(count)
    }

    var job = job_of(old_rows, new_rows)
    job.fill_pieces_cut(1)
    most = most_length(pieces, pieces[0], lengths, edit needed, 0)
    saved = Int(area_saved(plan_of(job))) / 500
    expect saved <= most
    if saved < most { short_jobs += 1 }
    lost += most - saved
    possible += most
  }

  expect short_jobs <= 6 and 1000 * lost < possible
}
