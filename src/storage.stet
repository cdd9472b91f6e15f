// Keeps the record in a JSON file.
import io
import json
import sha256
import ./proceedings { Proceedings }
import ./record { Record }
import ./wording

pub data Problem { message: Text }

type Fingerprint = missing | digest([u8; 32])

fn fingerprint(contents: [u8]?) -> Fingerprint {
  if contents is some(bytes) { :digest(sha256.sha256(bytes)) } else { :missing }
}

pub type RecordFile {
  path: Path,
  // What the file may hold if nobody else has written to it. There can be several, because a save
  // that fails may still have replaced it.
  expected: List<Fingerprint>,
}

// The proceedings are none if there's no such file yet.
pub fn open(path: Path) -> (RecordFile, Proceedings?) {
  bytes = io.read(path) catch e {
    if e.reason is :missing { return (RecordFile { path, expected: [:missing] }, none) }
    fail Problem { message: "can't read {e}" }
  }

  record = json.decode_saved<Record>(bytes) catch e {
    fail Problem { message: "that file isn't an assembly's record: {e}" }
  }

  proceedings = Proceedings(record) catch flaw {
    fail Problem { message: "that record can't be right. {wording.flaw(record, flaw)}" }
  }

  (RecordFile { path, expected: [fingerprint(bytes)] }, proceedings)
}

// Refuses to overwrite what another program has saved since this one last did.
pub fn RecordFile.save(edit self, record: Record) {
  bytes = encode(record).into_bytes()
  saved = fingerprint(bytes)
  @expected.push_unique(saved)
  io.update(@path, wait: 2s, found => {
    if found is not none and not @expected.has(fingerprint(found)) {
      fail Problem { message: "another program has changed the file" }
    }

    copy bytes
  }) catch io.Error(e) {
    fail Problem { message: "{e}" }
  }

  @expected = [saved]
}

pub fn encode(record: Record) -> Text { json.encode(record) }

// Saves a file in the working folder, under a name that isn't taken, and returns that name.
pub fn save_numbered(stem: Str, extension: Str, contents: Str) -> Text {
  var number = 0
  loop {
    number += 1
    name = "{stem}-{number}.{extension}"
    io.save_new("./{name}", contents, wait: 2s) catch e {
      if e.reason is :exists { continue }
      fail Problem { message: "{e}" }
    }

    return name
  }
}
