// The most that she may charge a project in a calendar month.
import ./projects { is_same_name }
import ./rates { Figure }

pub data Cap { most: Figure, project: Text }

// Reads what follows "cap" in the settings, such as "5000 Opera". A cap has no date, so one that's
// written as in a rate is refused, and not taken for part of the name.
pub fn Cap.parse(text: Str) -> Cap? {
  words = text.words().list()
  most = try rates.parse_figure(try words.first())
  project = projects.tidy_name(words[1..].join(" "))
  if project == "" or project.words().first() == "from" { none } else { Cap { most, project } }
}

// If a project has two, the lower line counts.
pub fn in_force(caps: [Cap], project: Str) -> Figure? {
  spec own = caps.filter(cap => cap.project.lower_ascii() == project.lower_ascii())
  claim result == own.last()?.most

  caps.last_where(cap => is_same_name(cap.project, project))?.most
}
