// The folder of timesheets. Her drafts and settings are at its top, and the rest is in .timesheet.
import error
import io
import ./journal { Journal }

pub type Sheets { pub readonly folder: Path }

pub fn Sheets.at(folder: Path) -> Sheets { Sheets { folder } }

fn Sheets.own_folder(self) -> Path { "{@folder}/.timesheet" }

pub fn Sheets.journal(self) -> Journal { Journal.at("{@own_folder()}/journal") }

pub fn Sheets.create(self) {
  io.make_folders(@folder)
  io.make_private_folders(@own_folder())
}

// A second watcher would record every save again.
pub fn Sheets.lock_for_watching(self) -> io.Lock {
  io.lock("{@own_folder()}/watch.lock", 0s) catch io.Error { reason: :busy, .. } {
    fail error.other("another watcher is using {@folder.display()}")
  }
}
