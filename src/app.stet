// The state of the interface, and the one path by which the record changes. There are no ports
// here, so the caller says what time it is.
import zone { LocalTime }
import ./change { Change, CheckedChange, Refused }
import ./document { Document, counts_any_change }
import ./form { Form, Invalid, Question }
import ./forms/door_forms
import ./forms/motion_forms
import ./forms/next_meeting_form
import ./forms/notice_form
import ./forms/people_forms
import ./hall { Hall }
import ./history { History }
import ./listing { Page }
import ./meeting_clock { ClockMove, MeetingClock }
import ./meeting_time { Minute }
import ./minutes
import ./notice { Notice }
import ./proceedings { Proceedings }
import ./record { Item, MotionId, Record }
import ./roll { PersonId }
import ./selection { Selection }
import ./submission
import ./vote_changes
import ./wording

const no_notice = "Enter this meeting's notice first, with e."

// What came of the last thing that the secretary did.
pub type Status = blank | done(Text) | warned(Text) | refused(Text)

// A new file for the caller to write. The next meeting's form stays open until that's done.
pub type WriteRequest = minutes | notice | next_record(Record)

// "Are you sure?", which the secretary has to answer before doing anything else.
pub data Confirmation { warnings: List<Text>, on_yes: Action }

pub type Action = adopt(CheckedChange) | close_form

type UndoStep { before: Frozen<Proceedings>, summary: Text, clock_move: ClockMove }

pub type App {
  pub readonly document: Document,
  history: History<UndoStep> = History.new(),
  pub clock: MeetingClock,
  pub selection: Selection = Selection.new(),

  // What's open over the page.
  pub form: Form? = none,
  pub readonly confirmation: Confirmation? = none,
  pub is_listing_voters: Bool = false,

  pub status: Status = :blank,
  pub save_problem: Text? = none,
  pub write_request: WriteRequest? = none,
}
  claim every method { counts_any_change(old @document, @document) }

pub fn App.new(take saved: Proceedings, now: LocalTime) -> App {
  App { document: Document(saved), clock: MeetingClock(now) }
}

// A new record begins by asking for its notice.
pub fn App.blank(now: LocalTime) -> App {
  notice = Notice.placeholder(now.date)
  empty = Proceedings(Record.new(notice)) catch _ { panic("an empty record has no flaw") }
  App { document: Document(empty), clock: MeetingClock(now), form: notice_form.open(notice) }
}

pub fn App.proceedings(self) -> read Proceedings { @document.proceedings.value }

pub fn App.record(self) -> read Record { @document.record() }

// The time that a new entry gets, if there's any way to know it.
pub fn App.time(self) -> Minute? { @clock.time(@record().notice.meets_on) }

// The time that the pages describe.
pub fn App.shown_time(self) -> Minute { @time() else @record().log.last()?.at else Minute(0) }

pub fn App.hall(self) -> Hall { @proceedings().hall_at(@shown_time()) }

pub fn App.minutes(edit self) -> Frozen<List<Text>> {
  claim result.value == minutes.lines(@proceedings())

  @document.minutes()
}

pub fn App.show_page(edit self, page: Page) {
  @selection.turn_to(page)
  @status = :blank
}

// Takes the row that the page's list reports.
pub fn App.choose(edit self, row: Size) { @selection.choose(@document.record(), row) }

pub fn App.end_search(edit self) { @selection.end_search(@document.record()) }

// Makes the change, unless the new record has a flaw. The secretary is asked first if there are
// `warnings`, or if it would change a vote that's already recorded.
fn App.propose(edit self, change: Change, take warnings: List<Text> = []) {
  checked = change.check()
  warnings.append(vote_changes.warnings(@proceedings(), checked.next.value))
  if warnings.is_empty() { return @adopt(checked) }
  @confirmation = Confirmation { warnings, on_yes: :adopt(checked) }
}

// The item is the selected one. A removal always has to be confirmed.
pub fn App.propose_removal(edit self, item: Item) {
  name = wording.item(@record(), item)
  @propose(Change.removing(@record(), item), ["Remove {name}?"]) catch refused {
    @status = :refused(match refused.flaw {
      :unknown_id => "{name} can't be removed while the log or the agenda refers to it."
      else => "That can't be removed yet. {refused.message}"
    })
  }
}

// Closes the form, but asks first if it has names that haven't been added.
pub fn App.cancel(edit self) {
  form = @form else return
  match people_forms.closing_warning(form) {
    some(warning) => @confirmation = Confirmation { warnings: [warning], on_yes: :close_form }
    none => @form = none
  }
}

pub fn App.confirm(edit self) {
  confirmation = @confirmation.take() else return
  match take confirmation.on_yes {
    :adopt(change) => @adopt(change)
    :close_form => @form = none
  }
}

pub fn App.decline(edit self) { @confirmation = none }

fn App.adopt(edit self, take change: CheckedChange) {
  CheckedChange { next, summary, clock_effect } = take change
  clock_move = @clock.apply(clock_effect)
  @history.push(UndoStep { before: @document.proceedings, summary, clock_move })
  @selection.follow_change(@document.record(), next.record)
  @document.replace(next)
  @status = :done(summary)
  if @form.take() is some(saved) { @form = people_forms.next_form(saved) }
}

pub fn App.undo(edit self) {
  step = @history.pop() else {
    @status = :refused("There's nothing to undo.")
    return
  }

  @clock.undo(step.clock_move)
  @selection.follow_undo(@document.record(), step.before.record)
  @document.replace(step.before)
  @status = :done("Undone: {step.summary}")
}

// Records that this person has arrived, or has left if they were present.
pub fn App.pass_door(edit self, person: PersonId) {
  at = @time() else {
    @form = door_forms.open_passage(person)
    return
  }

  change = Change.passing_door(@proceedings(), person, at)
  @propose(change) catch refused { @status = :refused(refused.message) }
}

pub fn App.begin_next_meeting(edit self) {
  if @record().notice.is_placeholder() {
    @status = :refused(no_notice)
  } else {
    @form = next_meeting_form.open(@record().notice)
  }
}

pub fn App.draft_notice(edit self) {
  if @record().notice.is_placeholder() {
    @status = :refused(no_notice)
  } else {
    @write_request = :notice
  }
}

pub fn App.begin_motion(edit self) {
  if @record().subjects.is_empty() {
    @status = :refused("A motion needs a subject. Add one on the Rules page.")
  } else {
    @form = motion_forms.open_new(@record())
  }
}

pub fn App.begin_vote(edit self, motion: MotionId) {
  if @proceedings().waiting().has(motion) {
    @form = motion_forms.open_vote(@record(), motion, @shown_time())
  } else {
    @status = :refused("That motion has been decided. Its vote can be corrected on the Log page.")
  }
}

// If the form is refused, it stays open with the reason. Returns the question that's at fault.
pub fn App.submit(edit self) -> Question? {
  form = try @form

  // A corrected name may not match the search, which ends even if the correction isn't made.
  if form.purpose is :person(_) { @end_search() }

  @carry_out(form) catch e {
    match e {
      Invalid(invalid) => {
        @form = Form { ..form, error: "{invalid.question.label}: {invalid.message}" }
        return invalid.question
      }
      Refused(refused) => @form = Form { ..form, error: refused.message }
    }
  }

  none
}

fn App.carry_out(edit self, form: Form) {
  match submission.read_form(form, @proceedings()) {
    :change(change) => @propose(change)
    :hold_clock(at) => {
      @clock.hold(at)
      @form = none
    }
    :next_record(next) => @write_request = :next_record(next)
  }
}
