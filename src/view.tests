import json
import random
import ./desk { Desk, clear, dialog_text, down, escape, save, up }
import ./minutes
import ./proceedings { Proceedings, Vote }
import ./random_meetings { wordy_meeting }
import ./record { Record }
import ./samples { decided_record, quorate_record, vote_on, well }
import ./storage

// Single keys, and whole errands, since single keys alone would seldom get through a form.
const moves: List<Text> = [
  "1",
  "2",
  "3",
  "4",
  "5",
  "6",
  "a",
  "d",
  "e",
  "g",
  "m",
  "n",
  "p",
  "r",
  "t",
  "u",
  "v",
  "w",
  "y",
  "/",
  " ",
  "\r",
  "\t",
  up,
  down,
  escape,
  clear,
  save,
  "1n\r2027-03-14\r2027-03-28",
  "3aZoe\r",
  "3pAna{save}",
  "3r\r",
  "3/felix\rm\r",
  "3{down} ",
  "4aFence{save}",
  "4v2\r1{save}",
  "5d",
  "5e{clear}9:20{save}",
  "t{clear}9:10\r",
]

// This doesn't call src/vote_changes.stet, which is how the program decides whether to ask.
fn keeps_every_vote(before: Proceedings, after: Proceedings) -> Bool {
  var unmatched = after.votes.map(vote => Vote { ..vote, position: 0 })
  for vote in before.votes {
    found = unmatched.find(Vote { ..vote, position: 0 }) else return false
    unmatched.remove(found)
  }

  true
}

test "whatever is typed, the record can be reopened, and only y or u changes a past vote" (
  choices: List<u8>,
) {
  set_time_limit(120s)
  var desk = Desk(decided_record())
  for choice in choices {
    keys = moves[choice % moves.size]
    before = copy desk.app.proceedings()
    desk.press(keys)
    expect keys is "y" | "u" or keeps_every_vote(before, desk.app.proceedings())
  }

  reopened = Proceedings(json.decode_saved<Record>(storage.encode(desk.app.record())))
  expect minutes.text(reopened) == desk.minutes()
}

test "every page and dialog can be drawn at any size" (columns: u8, rows: u8) {
  var desk = Desk(quorate_record([vote_on("09:30", well, 3, 2)]))
  desk.session.resize((Int(columns), Int(rows)))
  for keys in ["1e", "1n", "2a", "3p", "3/felix\rm", "3/", "4v", "4w", "5d", "6"] {
    desk.press(keys)
    desk.press(escape)
  }
}

test "no page or form cuts a name or a title short" {
  var rng = random.new(9)
  for _ in 0..20 {
    var desk = Desk(wordy_meeting(edit rng))
    desk.session.resize((80, 100))
    for keys in ["1", "2", "3", "3 ", "3p", "3r", "3e", "4", "4e", "4v", "4w", "5", "5d", "6"] {
      screen = desk.screen(keys)

      // A border has room for only the start of a title, so the rest has to be inside it.
      expect screen.lines().filter(line => line.contains("…") and not line.contains("╭")) == []
      if desk.app.form is some(form) {
        expect screen.contains(form.title) or dialog_text(screen).contains(form.title)
      }

      desk.press(escape)
    }
  }
}
