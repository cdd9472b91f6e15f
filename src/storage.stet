// Keeps the record in a JSON file.
import io
import json
import sha256
import ./proceedings { Proceedings }
import ./record { Record }
import ./wording

pub data Problem { message: Text }

const changed_by_another = "another program has changed the file"

type Fingerprint = missing | digest([u8; 32])

fn fingerprint(contents: [u8]?) -> Fingerprint {
  if contents is some(bytes) { :digest(sha256.sha256(bytes)) } else { :missing }
}

pub type RecordFile {
  pub readonly path: Path,
  // What the file may hold if nobody else has written to it. There can be several, because a save
  // that fails may still have replaced it.
  expected: List<Fingerprint>,
}

// The proceedings are none if there's no such file yet.
pub fn open(path: Path) -> (RecordFile, Proceedings?) {
  bytes = io.read(path) catch e {
    if e.reason is :missing { return (RecordFile { path, expected: [:missing] }, none) }
    fail Problem { message: "can't read {e}" }
  }

  record = json.decode_saved<Record>(bytes) catch e {
    fail Problem { message: "that file isn't an assembly's record: {e}" }
  }

  proceedings = Proceedings(record) catch flaw {
    fail Problem { message: "that record can't be right. {wording.flaw(record, flaw)}" }
  }

  (RecordFile { path, expected: [fingerprint(bytes)] }, proceedings)
}

// Refuses to overwrite what another program has saved since this one last did.
pub fn RecordFile.save(edit self, record: Record) {
  bytes = encode(record).into_bytes()
  saved = fingerprint(bytes)
  @expected.push_unique(saved)
  io.update(@path, wait: 2s, found => {
    if found is not none and not @expected.has(fingerprint(found)) {
      fail Problem { message: changed_by_another }
    }

    copy bytes
  }) catch io.Error(e) {
    fail Problem { message: "{e}" }
  }

  @expected = [saved]
}

// Says why the file doesn't hold this record, if it doesn't.
pub fn RecordFile.mismatch(self, record: Record) -> Text? {
  claim never uses files except [files.read]

  is_intact = {
    stat = io.stat(@path) else return "the file has been deleted or moved"

    // Reading a named pipe would wait forever.
    stat.kind is :file and io.read(@path) == encode(record).bytes
  } catch e {
    return "can't read {e}"
  }

  if is_intact { none } else { changed_by_another }
}

pub fn encode(record: Record) -> Text { json.encode(record) }

// Saves a file in the working folder, under a name that isn't taken, and returns that name.
// `reserved` counts as taken even if it's missing.
pub fn save_numbered(stem: Str, extension: Str, contents: Str, reserved: Path? = none) -> Text {
  var number = 0
  loop {
    number += 1
    name = "{stem}-{number}.{extension}"
    if reserved is some(path) and leads_to(path, name) { continue }
    io.save_new("./{name}", contents, wait: 2s) catch e {
      if e.reason is :exists { continue }
      fail Problem { message: "{e}" }
    }

    return name
  }
}

// Neither has to exist. If the path can't be followed, this goes by how it's spelled.
fn leads_to(path: Path, name: Str) -> Bool {
  io.is_within(path, "./{name}") catch _ { path.display().ends_with(name) }
}
