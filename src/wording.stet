// The words of a sheet that are read back for a bill. Each is written and read here, so that the
// two can't drift apart. Her existing sheets have these words too, so any new ones have to be read
// beside them.
//
// What's read is a remark, as `Line.remark` gives it: with no bar, and with single spaces.
import unicode
import ./activity { Event }
import ./project_hours { Charge, total_name }

pub fn hours(minutes: Int) -> Text { "{minutes / 60}:{(minutes % 60).zero_pad(2)}" }

fn parse_hours(text: Str) -> Int? {
  (whole, some(minutes)) = text.cut(':') else return none
  if whole.size > 2 or minutes.size != 2 { return none }

  Int(try whole.parse_digits(10)) * 60 + Int(try minutes.parse_digits(10))
}

fn summary_start(minutes: Int) -> Text { "{hours(minutes)} with " }

// The first remark below a block, such as "0:46 with 4 saves".
pub fn block_summary(minutes: Int, saves: Int) -> Text {
  summary_start(minutes) + saves.with_noun("save", "saves")
}

pub fn is_block_summary(remark: Str, minutes: Int) -> Bool {
  remark.starts_with(summary_start(minutes))
}

// The title above a day's charges, which end with their total.
pub const billed_title = "Billed:"

const unrounded = "unrounded"

// Such as " 0:45  Opera  (0:46 unrounded)". The last part is left out if nothing was rounded.
pub fn charge_line(charge: Charge) -> Text {
  exact = if charge.worked == charge.billed { "" } else { "  ({hours(charge.worked)} {unrounded})" }
  "{hours(charge.billed).pad_start(5)}  {charge.project}{exact}"
}

pub fn parse_charge(remark: Str) -> Charge? {
  (time, some(rest)) = remark.cut(' ') else return none
  billed = try parse_hours(time)
  if rest.strip_suffix(" {unrounded})")?.cut_last('(') is some((name, some(exact))) {
    return Charge { project: name.trim(), worked: try parse_hours(exact), billed }
  }

  Charge { project: rest, worked: billed, billed }
}

// The projects' charges among a day's remarks. They're below its last title, since one that she
// typed over is kept above the true ones. Only the last can be the total, as a project may have
// that name too.
pub fn printed_charges(remarks: [Text]) -> List<Charge> {
  title = remarks.find_last_where(remark => remark == billed_title) else return []
  var charges = remarks[title + 1..].filter_map(remark => parse_charge(remark))
  if charges.last()?.project == total_name { _ = charges.pop() }

  charges
}

const check_start = "CHECK: "
const name_check_start = "CHECK the name: "

pub fn check(problem: Str) -> Text { "{check_start}{problem}" }

pub fn changes_no_hours(advice: Str) -> Text { check("the line above changes no hours. {advice}") }

pub const outside_days = changes_no_hours("Put it under a day, or begin a note with #.")

pub fn unknown_name(project: Str) -> Text {
  "{name_check_start}nothing was saved in a project called \"{project}\" this week."
}

// The word alone isn't enough, since a file or a project may have it in its name.
pub fn is_check(remark: Str) -> Bool {
  remark.starts_with(check_start)
    or remark.starts_with(name_check_start)
    or remark.contains(Event.namesakes.description)
}

const strike_start = "you took this out of "

// The program's own note, on the line for time that she deleted.
pub fn strike_note(project: Str) -> Text { "{strike_start}{project}" }

// Cuts each of the program's notes out of hers. One runs up to the next #, which no project's name
// has.
pub fn without_strike_notes(note: Str) -> Text {
  hers = note.split('#').filter_map(part => {
    (before, name) = part.cut_text(strike_start)
    if name is not none and unicode.trim(before) == "" { none } else { before }
  })

  hers.join("#")
}
