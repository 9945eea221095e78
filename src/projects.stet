// The folders that she bills for, and their names.
import error
import io
import printf
import unicode

// What a correction says in place of a project, to take time off the bill.
pub const unbilled = "unbilled"

// The word may have a reason after it, as in "unbilled, lunch".
pub fn means_unbilled(name: Str) -> Bool {
  lower = name.lower_ascii()
  rest = lower.strip_prefix(unbilled) else return false
  next = rest.chars.first() else return true
  not unicode.is_letter(next) and not unicode.is_digit(next)
}

pub data Project { name: Text, folder: Path }

// Makes a folder's name fit for a line of a draft, where a # would start a note.
fn tidy_name(name: Str) -> Text {
  unicode.trim(printf.replace_control_chars(name).replace("#", " ")).words().list().join(" ")
}

fn last_name(path: Str) -> Text { path.split('/').filter(name => name != "").last() else "" }

// A project is named for its folder as `given`, so that she can name it with a link.
pub fn Project.of(folder: Path, given: Str) -> Project {
  if io.stat(folder)?.kind != :folder { fail error.other("{given} isn't a folder") }

  is_relative = last_name(given) is "." | ".."
  name = tidy_name(if is_relative { last_name(io.real_path(folder)) } else { last_name(given) })
  if name == "" or means_unbilled(name) {
    fail error.other("{given} can't name a project. Give it by a link that has another name")
  }

  Project { name, folder }
}

// A save must be in one project only, and the program's own saves in none.
pub fn check_apart(projects: [Project], sheets: Path) {
  for i, project in projects {
    if io.is_within(sheets, project.folder) {
      fail error.other("the timesheets can't be kept inside the project {project.name}")
    }

    for j, other in projects {
      if i != j and io.is_within(project.folder, other.folder) {
        fail error.other("the folder of {project.name} is within that of {other.name}")
      }
    }
  }
}

expect tidy_name(" Hall #2\n") == "Hall 2\u{fffd}"
expect last_name("/work/Big Hall/") == "Big Hall"
