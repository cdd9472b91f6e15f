// These tests run the real main on a fake terminal. Time is simulated, so waiting takes no time.
import sockets { FakeSignals }
import system { FakeDisk, FakeEnv, FakeLog, FakeStdin, FakeStdout }
import tasks
import time
import unix { FakeTerminal }
import extra/tui
import ./next_meeting
import ./proceedings { Proceedings }
import ./samples

with Env = FakeEnv.new(),
  Fs, Disk, FileInfo, FileControl = FakeDisk.new(),
  Log = FakeLog.new(),
  Signals = FakeSignals.new(),
  Stdin = FakeStdin { input: [], stays_open: true },
  Stdout, Console = FakeStdout.new(),
  Terminal = FakeTerminal.new()

test "q quits, and the terminal is put back" {
  // If the q were lost, the program would rightly keep running.
  run_as_written()
  Stdin.after(1s, "\x1b")
  Stdin.after(2s, "q")
  expect main() == 0 and Terminal.mode is :normal
  expect Stdout.out.contains("Notice")
}

test "Ctrl-C isn't a success" {
  run_as_written()
  Stdin.after(1s, "\x03")
  expect main() == 130
}

test "the terminal is put back after SIGTERM" {
  run_as_written()  // If the signal were lost, the program would rightly keep running.
  Signals.after(1s, :term)
  _ = main()
  expect Terminal.mode is :normal and Signals.exit_signal == :term
}

test "it says so if there's no terminal" {
  Terminal.attached = false
  expect main() == 1 and Log.lines.any(line => line.contains("can't use the terminal"))
}

const notice_keys = "El Sabino\r\r2027-03-04\r\x152027-03-14\r\r"

test "a change is saved at once, before the program ends" {
  run_as_written()
  Stdin.after(1s, notice_keys)
  Stdin.after(5s, "q")
  (code, community) = tasks.all(
    () => main(),
    () => {
      _ = tasks.sleep(1500ms)
      copy storage.open("assembly.json").1?.record.notice.community
    },
  )
  expect code == 0 and community == "El Sabino"
}

test "--minutes prints the minutes of a saved record, and needs one" {
  run_as_written()
  Env.arguments = ["--minutes"]
  expect main() == 1
  io.save("assembly.json", storage.encode(samples.village_record()))
  expect main() == 0 and Stdout.out.starts_with("DRAFT MINUTES OF THE ASSEMBLY\nEjido El Sabino\n")
}

test "on a full disk the screen says so, and the record is printed at the end" {
  run_as_written()
  Fs.free_bytes = 0
  Stdin.after(1s, notice_keys)
  Stdin.after(2s, "q")
  expect main() == 1
  expect Stdout.out.contains("NOT SAVED") and Stdout.out.contains(`"community":"El Sabino"`)
}

test "if another program has taken the file, both records are kept" {
  run_as_written()
  Stdin.after(2s, notice_keys)
  Stdin.after(3s, "q")
  (code, _) = tasks.all(
    () => main(),
    () => {
      _ = tasks.sleep(1s)
      io.save("assembly.json", "theirs")
    },
  )
  expect code == 1 and io.read_text("assembly.json") == "theirs"
  expect io.read_text("./unsaved-assembly-1.json").contains("El Sabino")
}

test "a file that isn't a record is left alone" {
  run_as_written()
  io.save("assembly.json", "shopping list")
  expect main() == 1 and io.read_text("assembly.json") == "shopping list"
}

test "w writes the minutes of a record that was opened again" {
  run_as_written()
  io.save("assembly.json", storage.encode(samples.quorate_record([])))
  Stdin.after(1s, "6w")
  Stdin.after(2s, "q")
  expect main() == 0
  expect io.read_text("./minutes-2027-03-14-draft-1.txt").contains("09:00 Ana arrived")
}

// Only the cells that change are sent to the terminal, so this plays them on an emulator.
fn screen_showed(text: Str) -> Bool {
  var terminal = tui.Pane.new(80, 24, 0)
  Stdout.out.any(byte => {
    _ = terminal.push([byte])
    terminal.frame(0).text().contains(text)
  })
}

test "each w writes a new draft, which holds what --minutes prints" {
  run_as_written()
  io.save("assembly.json", storage.encode(samples.approved_fence()))
  Env.arguments = ["--minutes"]
  expect main() == 0
  printed = copy Stdout.out

  Env.arguments = []
  Stdin.after(1s, "6w")
  Stdin.after(2s, "w")
  Stdin.after(3s, "q")
  expect main() == 0
  expect screen_showed("The minutes are in minutes-2027-03-14-draft-2.txt.")
  for number in [1, 2] {
    expect io.read_text("./minutes-2027-03-14-draft-{number}.txt") == printed
  }
}

test "if the minutes can't be written, the screen says why, and the program goes on" {
  run_as_written()
  io.save("assembly.json", storage.encode(samples.approved_fence()))
  Fs.free_bytes = 0
  Stdin.after(2500ms, "w")
  code = quit_after("6w", () => {
    expect screen_showed(
      `Can't write the minutes: "./minutes-2027-03-14-draft-1.txt": the disk is full`
    )
    expect io.list_names(".") == ["assembly.json"]
    Fs.free_bytes = 1 << 20
  })

  expect code == 0 and io.list_names(".") == ["assembly.json", "minutes-2027-03-14-draft-1.txt"]
}

test "a save that failed is tried again without another key" {
  run_as_written()
  Fs.free_bytes = 0
  Stdin.after(1s, notice_keys)
  Stdin.after(9s, "q")
  (code, was_saved) = tasks.all(
    () => main(),
    () => {
      _ = tasks.sleep(2s)
      Fs.free_bytes = 1 << 20
      _ = tasks.sleep(3s)
      io.exists("assembly.json")
    },
  )
  expect code == 0 and was_saved
}

fn village_file() -> Text { storage.encode(samples.village_record()) }

// The keys are typed, another program does something, and then the secretary quits.
fn quit_after<E>(keys: Str, other_program: fn() fails E) -> u8 {
  Stdin.after(1s, keys)
  Stdin.after(3s, "q")
  (code, _) = tasks.all(
    () => main(),
    () => {
      _ = tasks.sleep(2s)
      other_program()
    },
  )
  code
}

const arrival_keys = "t9:00\r3 "

fn has_arrival(path: Path) -> Bool {
  storage.open(path).1?.record == samples.record_of([samples.arrival("09:00", samples.ana)])
}

test "if the file is deleted after the last change, the record goes to another at exit" {
  run_as_written()
  io.save("assembly.json", village_file())
  expect quit_after(arrival_keys, () => io.remove("assembly.json")) == 1
  expect Log.lines.any(
    line => line.contains("in unsaved-assembly-1.json: the file has been deleted")
  )
  expect has_arrival("./unsaved-assembly-1.json") and not io.exists("assembly.json")
}

test "an older copy that replaces the file is left alone, and the record goes to another at exit" {
  run_as_written()
  io.save("assembly.json", village_file())
  expect quit_after(arrival_keys, () => io.save("assembly.json", village_file())) == 1
  expect Log.lines.any(
    line => line.contains("in unsaved-assembly-1.json: another program has changed")
  )
  expect has_arrival("./unsaved-assembly-1.json")
    and io.read_text("assembly.json") == village_file()
}

test "the file is checked even if the terminal can't be put back" {
  run_as_written()
  io.save("assembly.json", village_file())
  code = quit_after(arrival_keys, () => {
    io.remove("assembly.json")
    Terminal.attached = false
    Stdout.lost = true
  })

  expect code == 1 and has_arrival("./unsaved-assembly-1.json")
}

test "a run that changed nothing writes nothing, even if its file has gone" {
  run_as_written()
  io.save("assembly.json", village_file())
  expect quit_after("23456", () => io.remove("assembly.json")) == 0
  expect io.list_names(".").is_empty()
}

type Fate = left_alone | written_again | deleted | older_copy | emptied | now_a_folder | unreadable

fn Fate.befall(self, name: Str) {
  path: Path = "./{name}"
  match self {
    :left_alone => {}
    :written_again => io.save(path, io.read(path))
    :deleted => io.remove(path)
    :older_copy => io.save(path, village_file().replace("Elena", "Helena"))
    :emptied => io.save(path, "")
    :now_a_folder => {
      io.remove(path)
      io.make_folders(path)
    }
    :unreadable => Fs.denied = [name]
  }
}

test "whatever becomes of the file, what was entered is in it at exit, or the program says where" {
  run_as_written()
  name = each("assembly.json", "unsaved-assembly-1.json")
  (keys, entered) = each(
    ("3", none),
    ("3e\x13u", none),  // A form that's saved as it opened changes nothing.
    (arrival_keys, some(samples.record_of([samples.arrival("09:00", samples.ana)]))),
    ("t9:00\r3 u", some(samples.village_record())),
  )
  (fate, is_disk_full, ending) = (each(Fate.all), each(false, true), each("q", "\x03", "SIGTERM"))

  Env.arguments = [name]
  io.save("./{name}", village_file())
  Stdin.after(1s, keys)
  if ending == "SIGTERM" { Signals.after(3s, :term) } else { Stdin.after(3s, ending) }
  (code, files_before_exit) = tasks.all(
    () => main(),
    () => {
      _ = tasks.sleep(2s)
      fate.befall(name)
      if is_disk_full { Fs.free_bytes = 0 }
      copy Fs.files
    },
  )

  var expected_files = files_before_exit
  if entered is some(record) and fate is not :left_alone | :written_again {
    expect code == 1
    if is_disk_full {
      expect Stdout.out.contains(storage.encode(record))
      expect Log.lines.any(line => line.contains("it's printed above"))
    } else {
      rescue = "unsaved-assembly-{if name == "assembly.json" { 1 } else { 2 }}.json"
      expected_files[rescue] = storage.encode(record).into_bytes()
      expect Log.lines.any(line => line.contains("it's in {rescue}"))
    }
  } else {
    expect code == if ending == "q" { 0 } else { 130 }
  }

  expect Fs.files == expected_files
}

const next_meeting_keys = "n\r2027-03-14\r2027-04-13\r"

fn short_file() -> Text { storage.encode(samples.short_meeting()) }

fn record_in(path: Path) -> Record { storage.open(path).1?.record else panic("it was written") }

test "n writes the next meeting's record under a free number, and leaves this one as it was" {
  run_as_written()
  io.save("assembly.json", short_file())
  Stdin.after(1s, next_meeting_keys)
  Stdin.after(2s, next_meeting_keys)
  Stdin.after(3s, "q")
  expect main() == 0 and Stdout.out.contains("assembly-2027-04-13-1.json")
  expect io.list_names(".")
    == ["assembly-2027-04-13-1.json", "assembly-2027-04-13-2.json", "assembly.json"]
  expect io.read_text("assembly.json") == short_file()

  next = record_in("./assembly-2027-04-13-1.json")
  expect next.notice.first_called_for == samples.date("2027-03-14")
  expect next.motions.map((_, motion) => "{motion.title}: {motion.call.name}")
    == ["Fence: second", "Parcel: first"]
  expect record_in("./assembly-2027-04-13-2.json") == next
}

test "a later change to this record doesn't reach the next" {
  run_as_written()
  io.save("assembly.json", short_file())
  Stdin.after(1s, "{next_meeting_keys}4dy")
  Stdin.after(2s, "q")
  expect main() == 0 and record_in("assembly.json").motions.size == 1
  expect record_in("./assembly-2027-04-13-1.json").motions.size == 2
}

test "calling a meeting doesn't bring an older file up to date" {
  run_as_written()
  io.save("assembly.json", samples.older_file)
  Stdin.after(1s, next_meeting_keys)
  Stdin.after(2s, "q")
  expect main() == 0 and io.read_text("assembly.json") == samples.older_file
  expect record_in("./assembly-2027-04-13-1.json").motions.is_empty()
}

test "the next record never takes the open record's name, even if its file has gone" {
  run_as_written()
  Env.arguments = ["assembly-2027-04-13-1.json"]
  io.save("./assembly-2027-04-13-1.json", short_file())
  Stdin.after(2500ms, next_meeting_keys)
  expect quit_after("1", () => io.remove("./assembly-2027-04-13-1.json")) == 0
  expect io.list_names(".") == ["assembly-2027-04-13-2.json"]
}

test "if the next record can't be written, nothing is left, and its form stays open to try again" {
  run_as_written()
  io.save("assembly.json", short_file())
  Fs.free_bytes = each(0, 100)
  Stdin.after(2500ms, "\r")
  code = quit_after(next_meeting_keys, () => {
    expect Stdout.out.contains("Can't write the new record")
    expect io.list_names(".") == ["assembly.json"]
    Fs.free_bytes = 1 << 20
  })

  expect code == 0 and io.list_names(".") == ["assembly-2027-04-13-1.json", "assembly.json"]
}

test "w drafts the open record's notice in a new file, and warns if it's improper for a motion" {
  run_as_written()
  (held, meets_on, is_improper) = each(
    (samples.short_meeting(), "2027-04-13", false),
    (samples.idle_meeting(), "2027-03-24", true),
  )
  next =
    next_meeting.call(Proceedings(held), "", samples.date("2027-03-14"), samples.date(meets_on))
  io.save("assembly.json", storage.encode(next))
  io.save("./notice-{meets_on}-draft-2.txt", "edited")
  Stdin.after(1s, "w")
  Stdin.after(2s, "w")
  Stdin.after(3s, "q")
  expect main() == 0 and Stdout.out.contains("notice-{meets_on}-draft-1.txt")
  expect Stdout.out.contains(`"Parcel"`) == is_improper and not Stdout.out.contains("Fence")
  expect [1, 2, 3].map(number => io.read_text("./notice-{meets_on}-draft-{number}.txt"))
    == [notice_draft.text(next), "edited", notice_draft.text(next)]
  expect io.read_text("assembly.json") == storage.encode(next)
}

test "the screen says if the notice can't be written" {
  run_as_written()
  io.save("assembly.json", short_file())
  Fs.free_bytes = 0
  expect quit_after("w", () => {}) == 0 and Stdout.out.contains("Can't write the notice")
  expect io.list_names(".") == ["assembly.json"]
}

// One item for each row of the table in README.md.
const example_keys: List<Text> = [
  "El Sabino\rCasa ejidal\r2027-03-04\r\x152027-03-14\r\r",
  "t9:00\r",
  "3aAna\rBeto\rCarla\rDavid\rElena\r\x1b",
  " \x1b[B \x1b[B ",
  "\x1b[BpAna\r\r",
  "4aRepair the fence\r\r",
  "v3\r1\r\r\x159:30\r",
  "q",
]

test "README.md's example prints its minutes before, on and after the day of its meeting" {
  run_as_written()
  now = each(
    "2027-03-02T12:00:00Z",
    "2027-03-14T16:00:00Z",
    "2027-03-15T01:00:00Z",
    "2028-01-01T12:00:00Z",
  )
  _ = tasks.sleep((time.parse(now) else panic("it's a valid time")) - Clock.now())
  Env.arguments = ["example.json"]
  for row, keys in example_keys { Stdin.after(1s * (row + 1), keys) }
  expect main() == 0

  Stdout.out.clear()
  Env.arguments = ["example.json", "--minutes"]
  expect main() == 0
  expect Stdout.out == """
    DRAFT MINUTES OF THE ASSEMBLY
    El Sabino

    Date: 2027-03-14, on first call
    Place: Casa ejidal
    Notice posted: 2027-03-04, 10 days ahead
    Members on the roll: 5
    Anyone may hold proxies, up to 1 each.

    MOTIONS
    -------

    1. Repair the fence
       Subject: Ordinary business. Proxies count.
       Quorum: 1/2 plus one of the members, which takes 4.
       Majority: more than 1/2 of the eligible attendance.

       Vote at 09:30: 3 for, 1 against, 0 abstaining.
       Entitled to vote: 4 of 5 members (3 in person, 1 by proxy).
       Approved: 3 voted for it, and it needed 3 (more than 1/2 of 4).
       The tally is certified.

    MATTERS THAT MUST WAIT FOR ANOTHER MEETING
    ------------------------------------------

    None.

    ARRIVALS, DEPARTURES AND PROXIES
    --------------------------------

    09:00 Ana arrived
    09:00 Beto arrived
    09:00 Carla arrived
    09:00 David gave a proxy to Ana

    WHO COULD VOTE
    --------------

    1. Repair the fence, at 09:30
       Ana
       Beto
       Carla
       David, represented by Ana

    SIGNATURES
    ----------

    Chair: ________________________ Secretary: ________________________

    """
}
