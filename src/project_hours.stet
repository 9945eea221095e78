// Adds up a day's minutes for each project, and rounds them.
import ./rounding { Step }

// `worked` and `billed` are in minutes, before and after rounding.
pub data Charge { project: Text, worked: Int, billed: Int }

fn tally(minutes: [Text?]) -> Map<Text, Size> {
  claim result.values().sum() == minutes.count(owner => owner is not none)
  claim every project, worked in result { worked == minutes.count(owner => owner == project) }

  var counts = Map<Text, Size>()
  for done, minute in minutes {
    invariant counts.values().sum() == minutes[..done].count(owner => owner is not none)
    invariant every project: Text {
      (counts.get(project) else 0) == minutes[..done].count(owner => owner == project)
    }

    if minute is some(project) { counts.get_or_insert(project, 0) += 1 }
  }

  counts
}

// One charge for each project, in the order that she first worked on them.
pub fn charges(minutes: [Text?], step: Step) -> List<Charge> {
  // Each project is charged for its own minutes, and no minute is counted twice or lost.
  claim every charge in result {
    charge.worked == minutes.count(owner => owner == charge.project)
  }

  claim every later in 0..result.size {
    every earlier in 0..later { result[earlier].project != result[later].project }
  }

  claim result.sum(charge => charge.worked) == minutes.count(owner => owner is not none)

  // The charges are whole steps, and add up to the day's total, rounded to the nearest step.
  claim every charge in result {
    charge.billed % step == 0 and -step < charge.billed - charge.worked < step
  }

  claim -step
    < 2 * (result.sum(charge => charge.billed) - result.sum(charge => charge.worked))
    <= step

  counts = tally(minutes)
  (names, worked) = (counts.keys(), counts.values())
  shares = rounding.share_out(worked, step)
  var found = List<Charge>()
  for i in 0..names.size {
    invariant found.sum(charge => charge.worked) == worked[..i].sum()
    invariant found.sum(charge => charge.billed) == shares[..i].sum() * step

    found.push(Charge { project: names[i], worked: worked[i], billed: shares[i] * step })
  }

  found
}

pub spec fn worked_for(project: Text, all: [Charge]) -> Int {
  all.sum(charge => if charge.project == project { charge.worked } else { 0 })
}

pub spec fn billed_to(project: Text, all: [Charge]) -> Int {
  all.sum(charge => if charge.project == project { charge.billed } else { 0 })
}

// Adds up several days' charges for each project, in order of name. They aren't rounded again.
pub fn combined(all: [Charge]) -> List<Charge> {
  claim every total in result {
    total.worked == worked_for(total.project, all) and total.billed == billed_to(total.project, all)
  }

  claim every later in 0..result.size {
    every earlier in 0..later { result[earlier].project != result[later].project }
  }

  claim result.sum(charge => charge.worked) == all.sum(charge => charge.worked)
  claim result.sum(charge => charge.billed) == all.sum(charge => charge.billed)

  groups = all.group_by(charge => charge.project)
  totals = groups.map((project, days) => Charge {
    project,
    worked: days.sum(charge => charge.worked),
    billed: days.sum(charge => charge.billed),
  })

  proof sum_by_groups(all, charge => charge.project, groups, charge => charge.worked)
  proof sum_by_groups(all, charge => charge.project, groups, charge => charge.billed)
  prove every total in totals {
    total.worked == worked_for(total.project, all) and total.billed == billed_to(total.project, all)
  }

  prove totals.sum(charge => charge.worked) == all.sum(charge => charge.worked)
  prove totals.sum(charge => charge.billed) == all.sum(charge => charge.billed)
  totals.sorted_by(charge => charge.project[..])
}

pub const total_name = "Total"

// All the projects together.
pub fn sum_of(charges: [Charge]) -> Charge {
  claim result.worked == charges.sum(charge => charge.worked)
  claim result.billed == charges.sum(charge => charge.billed)

  Charge {
    project: total_name,
    worked: charges.sum(charge => charge.worked),
    billed: charges.sum(charge => charge.billed),
  }
}

test "a day's minutes are added up and rounded" {
  expect charges(["b", none, "a", "b", "b", "a"], 2) == [
    Charge { project: "b", worked: 3, billed: 4 },
    Charge { project: "a", worked: 2, billed: 2 },
  ]
}

test "a week is the sum of its rounded days" {
  day = charges(["b", "a", "a", "a"], 3)
  expect combined(day + day) == [
    Charge { project: "a", worked: 6, billed: 6 },
    Charge { project: "b", worked: 2, billed: 0 },
  ]
}
