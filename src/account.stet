// The record of a console's latest paste, in the order that things happened.
import shared_state { Queue, Visitor }
import ./answer
import ./paste { Answer, Event, Line, Stop }
import ./wording

// A line is unconfirmed if Enter was sent, and neither a prompt nor an error was seen in reply.
type Outcome = ok | failed | unconfirmed

data Entered { line: Size, text: Line, retypes: Size, outcome: Outcome = :unconfirmed }

type Entry = entered(Entered) | answered(Answer) | stopped(Stop) | aborted | late_error(List<u8>)

pub type Account {
  entries: Queue<Entry> = Queue(),
  last_entered: Size = 0,  // its position in `entries`
  retypes: Size = 0,       // since a line or an answer was last entered, or the paste was resumed
  awaits_late_error: Bool = false,
}

pub fn Account.new() -> Account { Account {} }

pub fn Account.visit_tables(edit self, edit visitor: Visitor) { @entries.visit(edit visitor) }

pub fn Account.record(edit self, event: Event, lines: [Line]) {
  // Each Enter, answer, stop and abort adds one entry, which says just that. A line begins as
  // unconfirmed.
  claim if event is :entered(_) | :answered(_) | :stopped(_) | :aborted {
    Account.add.calls.size == 1
  }

  claim before Account.add(_, entry) {
    match entry {
      :entered(Entered { line, text, outcome, .. }) =>
        event == :entered(line) and lines.get(line) == text and outcome is :unconfirmed
      :answered(given) => event == :answered(given)
      :stopped(stop) => event == :stopped(stop)
      :aborted => event is :aborted
      :late_error(text) => event == :heard(:error(text))
    }
  }

  // It becomes ok or failed at the router's reply, and at no other time.
  claim (event is :accepted(_)) == Account.settle(outcome: :ok) called
  claim (event is :rejected(_)) == Account.settle(outcome: :failed) called

  match event {
    :retyping(_, _, _) => @retypes += 1
    :resumed(_) => @retypes = 0
    :entered(line) => {
      @last_entered = @entries.size()
      @add(:entered(Entered { line, text: lines[line], retypes: @retypes }))
      @retypes = 0
    }
    :answered(given) => {
      @add(:answered(given))
      @retypes = 0
    }
    :accepted(_) => @settle(:ok)
    :rejected(_) => @settle(:failed)
    :stopped(stop) => @add(:stopped(stop))
    :aborted => @add(:aborted)

    // An error may come after the last prompt, when there is no paste left to stop.
    :finished => @awaits_late_error = true
    :typed_by_hand => @awaits_late_error = false
    :heard(:error(text)) if @awaits_late_error => {
      @add(:late_error(text))
      @awaits_late_error = false
    }
    :heard(_) | :shown(_) => {}
  }
}

fn Account.add(edit self, take entry: Entry) { @entries.push_back(entry) }

fn Account.settle(edit self, outcome: Outcome) {
  edit entry =
    @entries.get_to_edit(@last_entered) else panic("a line is entered before its verdict")
  if edit entry is :entered(entered) { entered.outcome = outcome }
}

// Gives each line the outcome of the last time that it was entered, if it ever was.
fn Account.outcomes(self, line_count: Size) -> List<Outcome?> {
  var outcomes = List<Outcome?>.filled(line_count, none)
  @entries.each(entry => if entry is :entered(entered) { outcomes[entered.line] = entered.outcome })
  outcomes
}

fn Account.given_answers(self) -> Set<Size> {
  var lines = Set<Size>()
  @entries.each(entry => if entry is :answered(Answer { line: some(line), .. }) { lines.add(line) })
  lines
}

pub fn Account.summary(self, lines: [Line]) -> Text {
  outcomes = @outcomes(lines.size)
  counts = Outcome.all.map(outcome => "{outcomes.count(each => each == outcome)} {outcome.name}")
  not_entered = answer.command_count(lines) - outcomes.count(each => each is not none)
  "{counts.join(", ")}, {not_entered} not entered"
}

// Lists all that happened, and then the lines that were never entered or used.
pub fn Account.report(self, lines: [Line]) -> Text {
  var report = ""
  @entries.each(entry => report.add("account {describe(entry)}\n"))
  given = @given_answers()
  for line, outcome in @outcomes(lines.size) {
    if outcome is none and not given.has(line) {
      fate = if answer.is_answer(lines[line]) { "not used" } else { "not entered" }
      report.add("account {wording.line(line, fate, lines[line])}\n")
    }
  }

  report.add("account total: {@summary(lines)}\n")
  report
}

fn describe(entry: Entry) -> Text {
  match entry {
    :entered(Entered { line, text, retypes, outcome }) => {
      effort = if retypes > 0 { " after {retypes.with_noun("retype", "retypes")}" } else { "" }
      wording.line(line, "{outcome.name}{effort}", text)
    }
    :answered(given) => wording.answered(given)
    :stopped(stop) => wording.stop(stop)
    :aborted => "aborted"
    :late_error(text) => "after the last line, {wording.reason(:error(text))}"
  }
}
