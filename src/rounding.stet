// Rounds one day's time to the billing step.

// The billing step, in minutes.
pub type Step = Int where 1 <= it <= 60

// The whole number of steps that's nearest to `minutes`. A half goes up.
pub fn nearest_steps(minutes: Int, step: Step) -> Int {
  require minutes >= 0
  claim -step < 2 * (result * step - minutes) <= step

  (2 * minutes + step) / (2 * step)
}

// Gives each project a number of steps, so that together they make the day's rounded total. Each is
// rounded down, and the steps that are left go to those that lost most, or in a tie to the earlier.
pub fn share_out(minutes: [Size], step: Step) -> List<Int> {
  claim result.size == minutes.size

  // The shares add up to the multiple of the step that's nearest to the day's minutes.
  claim -step < 2 * (result.sum() * step - minutes.sum()) <= step

  // No client pays a whole step too much or too little, so one with no time pays nothing.
  claim every i in 0..minutes.size { -step < result[i] * step - minutes[i] < step }

  var shares = List<Int>(), lost = List<Int>()
  for done, worked in minutes {
    invariant shares.size == done and lost.size == done
    invariant shares.sum() * step + lost.sum() == minutes[..done].sum() and lost.sum() >= 0
    invariant every i in 0..done {
      shares[i] * step + lost[i] == minutes[i] and 0 <= lost[i] < step
    }

    shares.push(worked / step)
    lost.push(worked % step)
  }

  total = nearest_steps(minutes.sum(), step)
  while shares.sum() < total {
    invariant shares.size == minutes.size and lost.size == minutes.size
    invariant shares.sum() * step + lost.sum() == minutes.sum() and shares.sum() <= total
    invariant every i in 0..minutes.size {
      shares[i] * step + lost[i] == minutes[i] and -step < lost[i] < step
    }

    neediest = lost.find_max_by(amount => amount) else panic("a day with time has a project")
    prove lost.sum() > 0
    prove lost[neediest] > 0
    shares[neediest] += 1
    lost[neediest] -= step
  }

  shares
}
