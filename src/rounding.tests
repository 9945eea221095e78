expect nearest_steps(7, 15) == 0 and nearest_steps(8, 15) == 1 and nearest_steps(3, 6) == 1

test "small pieces aren't each rounded up, or each rounded away" {
  expect share_out([8, 8, 8], 15) == [1, 1, 0]
  expect share_out([7, 7, 7], 15) == [1, 0, 0]
}

test "the spare step goes to the project that lost most" {
  expect share_out([62, 43, 0, 20], 15) == [4, 3, 0, 1]
}

test "a day with no work has no shares" { expect share_out([], 15).is_empty() }

test "a project that's rounded up had no less left over than one that's rounded down" (
  worked: List<u8>,
  step: Step,
) {
  minutes: List<Size> = worked.map(n => Size(n))
  shares = share_out(minutes, step)
  for up in 0..minutes.size {
    for down in 0..minutes.size {
      if shares[up] * step > minutes[up] and shares[down] * step < minutes[down] {
        expect minutes[up] % step >= minutes[down] % step
      }
    }
  }
}
