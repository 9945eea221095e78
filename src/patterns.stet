// Matches writes against her `automatic` or `hands-on` patterns.
import glob
import ./activity { Write }

pub type Patterns { rules: glob.Gitignore }

pub fn Patterns.of(patterns: [Text]) -> Patterns {
  // In a .gitignore, a line that begins with a bare # is a comment.
  lines = patterns.map(pattern => if pattern.starts_with("#") { "\\{pattern}" } else { pattern })
  Patterns { rules: glob.parse_gitignore(lines.join("\n").lower_ascii()) }
}

pub fn Patterns.has(self, write: Write) -> Bool {
  @rules.ignores("{write.project}/{write.file}".lower_ascii(), false)
}
