// The folders that she bills for, and their names.
import error
import io
import printf
import unicode

// What a correction says in place of a project, to take time off the bill.
pub const unbilled = "unbilled"

// The word may have a reason after it, as in "unbilled, lunch".
pub fn means_unbilled(name: Str) -> Bool {
  lower = name.lower_ascii()
  rest = lower.strip_prefix(unbilled) else return false
  next = rest.chars.first() else return true
  not unicode.is_letter(next) and not unicode.is_digit(next)
}

// The project that a line of hers names, in any case.
pub fn called(name: Str, known: [Text]) -> Text? {
  known.first_where(each => each == name)
    else known.first_where(each => unicode.name_key(each) == unicode.name_key(name))
}

// For a bill's rates, caps and --project, names are the same if they have the same key. Unlike her
// lines, it ignores only the case of A to Z.
pub fn bill_key(name: Str) -> Text { name.lower_ascii() }

pub fn is_same_name(a: Str, b: Str) -> Bool { bill_key(a) == bill_key(b) }

// `given` is the folder as she wrote it on the command line.
pub data Project { name: Text, folder: Path, given: Text }

// Makes a folder's name fit for a line of a draft, where a # would start a note.
pub fn tidy_name(name: Str) -> Text {
  unicode.trim(printf.replace_control_chars(name).replace("#", " ")).words().list().join(" ")
}

fn last_name(path: Str) -> Text { path.split('/').filter(name => name != "").last() else "" }

// A project is named for its folder as `given`, so that she can name it with a link. The folder
// needn't be there, but a path such as Opera/. has the name "" until it is.
pub fn Project.of(folder: Path, given: Str) -> Project {
  path: Text = if last_name(given) is "." | ".." {
    io.real_path(folder) catch _ { "" }
  } else {
    given
  }

  Project { name: tidy_name(last_name(path)), folder, given }
}

// What a notice calls it, even if it has no name.
pub fn Project.label(self) -> Text {
  if @name == "" { tidy_name(@given) } else { @name }
}

// A folder that can't be looked up counts as missing, so that it never holds up another.
pub fn Project.is_there(self) -> Bool {
  (io.stat(@folder) catch _ { none })?.kind == :folder
}

// Fails if its saves would be billed wrongly. A save must be in one project only, and the program's
// own saves in none.
pub fn Project.check(self, others: [Project], sheets: Path) {
  if @name == "" or means_unbilled(@name) {
    fail error.other("{@given} can't name a project. Give it by a link that has another name")
  }

  if io.is_within(sheets, @folder) {
    fail error.other("the timesheets can't be kept inside the project {@name}")
  }

  for other in others.filter(other => other.is_there()) {
    for (inner, outer) in [(self, other), (other, self)] {
      if io.is_within(inner.folder, outer.folder) {
        fail error.other("the folder of {inner.label()} is within that of {outer.label()}")
      }
    }
  }
}

// Each project, with all the others.
pub fn each_with_others(all: [Project]) -> List<(Project, List<Project>)> {
  List.filled_by(all.size, i => (all[i], all[..i] + all[i + 1..]))
}

// The folders, as she gave them, of each project that has more than one.
pub fn namesakes(all: [Project]) -> List<(Text, List<Text>)> {
  all.group_by(project => project.name).filter_map((name, group) => {
    if name != "" and group.size > 1 { (name, group.map(project => project.given)) } else { none }
  })
}

expect tidy_name(" Hall #2\n") == "Hall 2\u{fffd}"
expect last_name("/work/Big Hall/") == "Big Hall"
