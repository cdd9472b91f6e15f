// assembly [FILE] [--minutes]
//
// Shows the secretary's form on the terminal, and saves the record after each change.
import cli
import io
import screen_io { ScreenIo }
import system
import terminal
import zone { Zone }
import extra/term_ui as ui
import ./app { App }
import ./minutes
import ./notice_draft
import ./record { Record }
import ./storage { Problem, RecordFile }
import ./view
import ./wording

// Keeps the record of a landholders' assembly: who could vote on each motion, and what was decided.
data Options {
  file: cli.File?,  // the record, which is assembly.json unless you name another
  minutes: Bool,    // print the draft minutes, and exit
}

Options is cli.Cli { file as "FILE" }

// How long the program has to finish after a signal such as SIGTERM.
const time_to_stop = 5s
const retry_interval = 2s

type State { app: App, file: RecordFile, tried_revision: Int = 0 }

fn State.has_new_change(self) -> Bool { @app.document.revision != @tried_revision }

// The meeting won't wait for a full disk, so a failure is shown and the work goes on.
fn State.save(edit self) {
  // The warning is cleared only by a save that worked.
  claim if @app.save_problem is none { RecordFile.save returned _ }
  claim before RecordFile.save(_, saved) { identical(saved, (old @app).record()) }

  @tried_revision = @app.document.revision
  @app.save_problem = none
  @file.save(@app.record()) catch problem { @app.save_problem = problem.message }
}

fn autosave(edit state: State) {
  is_retry_due = state.app.save_problem is not none and ui.every("retry", retry_interval)
  if state.has_new_change() or is_retry_due { state.save() }
}

fn write_requested_file(edit state: State) {
  request = state.app.write_request.take() else return
  match request {
    :minutes => write_minutes(edit state.app)
    :notice => write_notice(edit state)
    :next_record(next) => write_next_record(edit state, next)
  }
}

// Each draft gets a new file, since the secretary may have edited an earlier one.
fn write_minutes(edit app: App) {
  stem = "minutes-{app.record().notice.meets_on}-draft"
  name = storage.save_numbered(stem, "txt", minutes.text(app.proceedings())) catch problem {
    app.status = :refused("Can't write the minutes: {problem.message}")
    return
  }

  app.status = :done("The minutes are in {name}.")
}

fn write_notice(edit state: State) {
  claim never uses files except [files.read, io.save_new]

  stem = "notice-{state.app.record().notice.meets_on}-draft"
  draft = notice_draft.text(state.app.record())
  name = storage.save_numbered(stem, "txt", draft, reserved: state.file.path) catch problem {
    state.app.status = :refused("Can't write the notice: {problem.message}")
    return
  }

  state.app.status = match wording.improperly_noticed(state.app.record()) {
    some(motions) => :warned("The notice is in {name}, but it's improper for {motions}.")
    none => :done("The notice is in {name}.")
  }
}

fn write_next_record(edit state: State, next: Record) {
  // Calling a meeting never changes this one's record, or overwrites any file.
  claim identical(state.app.document.proceedings, (old state).app.document.proceedings)
  claim state.app.document.revision == (old state).app.document.revision
  claim never uses files except [files.read, io.save_new]

  stem = "assembly-{next.notice.meets_on}"
  name = storage.save_numbered(
    stem,
    "json",
    storage.encode(next),
    reserved: state.file.path,
  ) catch problem {
    if edit state.app.form is some(form) {
      form.error = "Can't write the new record: {problem.message}"
    }

    return
  }

  state.app.form = none
  state.app.status = :done("The next meeting's record is in {name}.")
}

// If the record still can't be saved, or its file no longer holds it, this leaves a copy in another
// file, or else prints it.
fn save_at_exit(edit state: State) {
  // A run that changed the record ends quietly only if it has read that very record back.
  claim if succeeds and (old state).app.document.revision > 0 {
    last io.read(path, _) returned found
      and identical(path, state.file.path)
      and found == storage.encode((old state).app.record()).bytes
  }

  if state.app.document.revision == 0 { return }
  if state.has_new_change() or state.app.save_problem is not none { state.save() }
  problem = state.app.save_problem else state.file.mismatch(state.app.record()) else return
  unsaved = storage.encode(state.app.record())
  name = storage.save_numbered(
    "unsaved-assembly",
    "json",
    unsaved,
    reserved: state.file.path,
  ) catch _ {
    Console.print(unsaved)
    fail Problem { message: "can't save the record, so it's printed above: {problem}" }
  }

  fail Problem { message: "can't save the record, so it's in {name}: {problem}" }
}

fn run_form(path: Path) -> ui.Ending {
  local = zone.local(system.time_zone()) catch e { fail Problem { message: "{e}" } }
  now = local.to_local(Clock.now())
  (file, saved) = storage.open(path)
  app = if saved is some(proceedings) { App(proceedings, now) } else { App.blank(now) }
  var state = State { app, file }
  (ending, received) = terminal.full_screen(time_to_stop, screen => with ScreenIo = screen.io() {
    ui.run(edit state, (edit draft, edit provider) => with ui.View = edit provider {
      draft.app.clock.now = local.to_local(Clock.now())
      view.show(edit draft.app)
      autosave(edit draft)
      write_requested_file(edit draft)
    })
  }) catch e {
    fail Problem { message: "can't use the terminal: {e}" }
  }

  // If a signal stopped the program, it exits by that signal once main has returned.
  if received is some(signal) { Signals.exit_with_signal(signal) }
  save_at_exit(edit state)
  ending
}

fn run(options: Options) -> u8 {
  path: Path = if options.file is some(file) { file.path() } else { "assembly.json" }
  if options.minutes {
    saved = storage.open(path).1
      else fail Problem { message: "there's no record in {path.display()}" }
    for line in minutes.lines(saved) { Console.print(line) }
    return 0
  }

  match run_form(path) {
    :quit => 0
    :interrupted => 130  // as a shell reports Ctrl-C
  }
}

fn main() -> u8 {
  options = cli.read<Options>("assembly") catch e { return cli.report(e) }
  run(options) catch problem {
    io.report(1, "assembly: {system.unquoted_line(problem.message)}")
  }
}
