// Watches one project's folder, and adds what happens there to the journal.
import file_watch { TreeWatch }
import io
import system
import tasks
import ./activity { Event, Notice }
import ./journal { Entry, Journal }
import ./projects { Project }
import ./recorder { Recorder }
import ./sheet_folder { SheetFolder }

const busy_tick = 1s
const idle_tick = 1m

const no_folder = "it's missing, or isn't a folder"

type Watcher {
  project: Project,
  journal: Journal,
  recorder: Recorder = Recorder.new(),
  // If the disk is full, entries wait here until there's room.
  unsaved: List<Entry> = [],
  is_save_failing: Bool = false,
  // The latest reason that she was given for the folder not being watched.
  reported: Text = "",
}

// Watches until the task is canceled. A folder that can't be watched, as on a disk that isn't
// mounted, is tried again each minute.
pub fn watch(project: Project, others: [Project], sheets: SheetFolder) {
  // It opens none of her files, and writes only to the journal.
  claim never uses files except [
    io.stat,
    io.stat_no_follow,
    io.real_path,
    io.is_within,
    file_watch.watch_tree,
    TreeWatch.next,
    Journal.drain,
  ]

  // A failure would end the other projects' watches too.
  claim succeeds

  var watcher = Watcher { project, journal: sheets.journal() }
  loop {
    watcher.try_to_watch(others, sheets.folder) catch e { watcher.report(:cant_watch, "{e}") }
    watcher.save()
    if tasks.sleep(idle_tick) is not :woke { break }
  }

  as_cleanup(() => watcher.save())
}

fn Watcher.try_to_watch(edit self, others: [Project], sheets: Path) {
  // However late a folder turns up, it isn't watched if it would have been refused.
  claim before file_watch.watch_tree(_, _) { Project.check returned _ }

  found = io.stat(@project.folder)
  if found is some(top) and top.kind is :folder {
    if @project.name == "" { @project = Project.of(@project.folder, @project.given) }
    @project.check(others, sheets)
    @follow(file_watch.watch_tree(@project.folder, [".git"]), top)

    // Its loss has been reported.
    @reported = no_folder
  } else {
    @report(:folder_missing, no_folder)
  }
}

// Says why the folder isn't being watched, but not again each minute.
fn Watcher.report(edit self, event: Event, problem: Str) {
  if problem == @reported or tasks.is_canceled() { return }

  @reported = problem
  Log.line("can't watch {@project.given}, and will keep trying: {system.unquoted_line(problem)}")
  @note(event)
}

// `top` is the folder that the path led to when the watch began.
fn Watcher.follow(edit self, take tree: TreeWatch, top: system.Stat) {
  Log.line("watching {@project.folder.display()} as {@project.name}")
  @note(:started)
  @record_changes(edit tree, top) catch e {
    if not tasks.is_canceled() { Log.line("lost {@project.name}, and will keep trying: {e}") }
  }

  ending: Event = if tasks.is_canceled() { :stopped } else { :folder_lost }
  as_cleanup(() => {
    @record_settled(is_ending: true)
    @note(ending)
    @save()
  })

  @recorder = Recorder.new()
}

fn Watcher.record_changes(edit self, edit tree: TreeWatch, top: system.Stat) {
  var last_tick = Clock.monotonic()
  @save()
  while not tasks.is_canceled() {
    patience = if @recorder.is_idle() { idle_tick } else { busy_tick }
    changes = tasks.limit_waits(patience, () => tree.next()) else []
    now = Clock.now()
    for change in changes {
      @recorder.see(change, now)
      if change.kind is :watch_ended { fail io.error(@project.folder, :missing) }
      if change.kind is :events_lost | :unreadable { @note(:missed) }
    }

    if Clock.monotonic() - last_tick >= busy_tick {
      last_tick = Clock.monotonic()

      // Linux doesn't report a disk that's mounted there, or a folder above it that's moved.
      if not (io.stat(@project.folder) is some(found) and found.is_same_file(top)) {
        fail io.error(@project.folder, :changed)
      }

      @record_settled()
      @save()
    }
  }
}

fn Watcher.note(edit self, event: Event) {
  @unsaved.push(:notice(Notice { at: Clock.now(), project: @project.label(), event }))
}

fn Watcher.record_settled(edit self, is_ending: Bool = false) {
  var has_missed = false
  for changed in @recorder.take_settled(Clock.now(), is_ending) {
    path = @project.folder.inside(changed.file) else panic("a change is inside its folder")
    found = io.stat_no_follow(path) catch _ {
      has_missed = true
      continue
    }

    stat = found else continue
    if @recorder.record(changed, @project.name, stat, Clock.now()) is some(write) {
      @unsaved.push(:write(write))
    }
  }

  if has_missed { @note(:missed) }
}

// It may be called each second, so it only warns of the first failure in a row.
fn Watcher.save(edit self) {
  failure = @journal.try_to_drain(edit @unsaved)
  if failure is some(warning) and not @is_save_failing { Log.line(warning) }

  @is_save_failing = failure is not none
}
