import ./page { Line }

// What the reader gets, when a sheet has this after a bar.
fn as_read(text: Str) -> Text { Line.with_bar(1, text).remark() else panic("it has a bar") }

type DayMinutes = Int where 0 <= it <= 25 * 60

test "a day's charges are read back as they were written" (times: List<(DayMinutes, DayMinutes)>) {
  project = each("Opera", "Big Hall", "Total", "Billed:", "Hall (old)")
  charges = times.map(((worked, billed)) => Charge { project, worked, billed })
  total = Charge { project: total_name, worked: 1, billed: 0 }
  lines = ["{billed_title}"] + (charges + [total]).map(charge => charge_line(charge))
  expect printed_charges(lines.map(line => as_read(line))) == charges
}

test "a block's summary is known by the block's length" (minutes: DayMinutes, saves: u8) {
  remark = as_read(block_summary(minutes, saves))
  expect is_block_summary(remark, minutes) and not is_block_summary(remark, minutes + 1)
}

test "each CHECK that's written is read as one" {
  expect is_check(as_read(each(check("it"), outside_days, unknown_name("Opra"))))
  expect not is_check(as_read("  CHECK.odt at 09:04"))
}

test "the program's note is cut out of hers" {
  expect without_strike_notes("call # {strike_note("Opera")} # visit") == "call # visit"
}
