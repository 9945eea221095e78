// The settings that she may change, in settings.txt beside her drafts.
import glob
import system
import ./calendar { ClockTime, Hours }
import ./caps { Cap }
import ./rates { Rate }
import ./rounding { Step }
import ./sessions { Minutes, Pacing }

// A setting, and where it is in the file.
pub data Numbered<T> { line_number: Int, setting: T }

pub data Preferences {
  pacing: Pacing = Pacing {},
  step: Step = 15,
  night: Hours = Hours { start: 0, end: 6 * 60 },
  automatic: List<Text> = [],
  hands_on: List<Text> = [],
  rate_lines: List<Numbered<Rate>> = [],
  cap_lines: List<Numbered<Cap>> = [],
}

pub fn Preferences.rates(self) -> List<Rate> { @rate_lines.map(line => line.setting) }
pub fn Preferences.caps(self) -> List<Cap> { @cap_lines.map(line => line.setting) }

// The numbers of the lines that give such a project a rate or a cap, in order.
pub fn Preferences.lines_naming(self, is_such: fn(Str) -> Bool) -> List<Int> {
  rated = @rate_lines.filter(line => line.setting.project is some(name) and is_such(name))
  capped = @cap_lines.filter(line => is_such(line.setting.project))
  (rated.map(line => line.line_number) + capped.map(line => line.line_number)).sorted()
}

pub const template = """
  # Saves that are at most this many minutes apart are one session.
  pause 30

  # The minutes of work that a session's first save stands for.
  lead-in 5

  # Each day is rounded to this many minutes.
  round 15

  # No session starts in these hours, though one may run on into them. 00:00-00:00 turns that off.
  night 00:00-06:00

  # Files that only programs write, and files that are yours even when they look like a program's.
  # Give one pattern to a line, as in .gitignore. A path starts with the project's name.
  #   automatic Opera/results/  # A note may follow any setting.
  #   automatic *.log
  #   hands-on seat_*.wav

  # Hourly rates, for "timesheet bill". One that names no project is for those that have none.
  #   rate 100
  #   rate 120 Opera
  #   rate 135.50 from 2027-02-01 Opera

  # The most that a bill charges a project for a calendar month.
  #   cap 5000 Opera

  """

pub data BadSetting { line_number: Int, expected: Text }

pub BadSetting is Shown {
  fn text(self) -> LogLine {
    "settings.txt, line {@line_number}: expected {system.unquoted_line(@expected)}"
  }
}

fn parse_night(text: Str) -> Hours? {
  (start, end) = text.cut('-')
  Hours { start: (try ClockTime.parse(start)).minutes, end: (try ClockTime.parse(try end)).minutes }
}

fn parse_minutes(text: Str) -> Minutes? { Minutes.of(try text.to_int()) }
fn parse_step(text: Str) -> Step? { Step.of(try text.to_int()) }

fn parse_pattern(text: Str) -> Text? {
  _ = try glob.GitPattern.parse(text)
  text
}

const expected_rate = "a rate from 0 to 999999.99, such as 120 or 135.50 from 2027-02-01 Opera"
const expected_cap = "a cap from 0 to 999999.99 and a project, with no \"from\", such as 5000 Opera"

// Returns what was expected, if the setting is wrong.
fn Preferences.set(edit self, name: Str, value: Str, line_number: Int) -> Text? {
  match name {
    "pause" => @pacing.pause = parse_minutes(value) else return "minutes from 1 to 1440"
    "lead-in" => @pacing.lead_in = parse_minutes(value) else return "minutes from 1 to 1440"
    "round" => @step = parse_step(value) else return "minutes from 1 to 60"
    "night" => @night = parse_night(value) else return "hours such as 23:00-06:00"
    "automatic" => @automatic.push(parse_pattern(value) else return "a pattern such as *.log")
    "hands-on" => @hands_on.push(parse_pattern(value) else return "a pattern such as *.wav")
    "rate" => {
      setting = Rate.parse(value) else return expected_rate
      @rate_lines.push(Numbered { line_number, setting })
    }
    "cap" => {
      setting = Cap.parse(value) else return expected_cap
      @cap_lines.push(Numbered { line_number, setting })
    }
    else => return "pause, lead-in, round, night, automatic, hands-on, rate or cap"
  }

  none
}

// A note starts at a # that stands alone, so that a pattern can name "take #2.wav".
fn without_note(line: Str) -> Str {
  for i in 1..line.size {
    if line[i] == '#'
        and line[i - 1] is ' ' | '\t'
        and (i + 1 == line.size or line[i + 1] is ' ' | '\t') {
      return line[..i]
    }
  }

  line
}

pub fn parse(text: Str) -> Preferences {
  var preferences = Preferences {}
  for index, line in text.lines() {
    setting = without_note(line).trim()
    if setting == "" or setting.starts_with("#") { continue }
    name = setting.words().first() else panic("a line that isn't blank has a word")
    line_number = index + 1
    if preferences.set(name, setting.trim_prefix(name).trim(), line_number) is some(expected) {
      fail BadSetting { line_number, expected }
    }
  }

  preferences
}
