// The page's sentences.
import ./rules/listing { Fault, line_of }
import ./rules/outlook { Sentence, Verdict }
import ./rules/pace { Pace }
import ./rules/revision { Revision }
import ./rules/rollback_pace { RollbackPace }
import ./rules/server { Plan, Stage }
import ./rules/tally { Tally }
import ./rules/tap { Tap }

pub fn length(minutes: Int) -> Text {
  if minutes < 60 { return "{minutes} min" }
  if minutes % 60 == 0 { "{minutes / 60} h" } else { "{minutes / 60} h {minutes % 60} min" }
}

expect [59, 60, 61].map(length) == ["59 min", "1 h", "1 h 1 min"]

const longest_name_shown = 60

// For the bar that stays on the screen, which a name of 253 letters would fill.
pub fn shortened(name: Str) -> Text {
  if name.char_count() <= longest_name_shown { return name }
  "{name.first_chars(longest_name_shown - 1)}…"
}

expect shortened("é".repeat(60)) == "é".repeat(60)
expect shortened("é".repeat(61)) == "é".repeat(59) + "…"

pub table headline(verdict: Verdict, is_patching: Bool, is_rolling_back: Bool) -> Str {
  :fits            | false | false => "One more fits."
  :fits            | _     | _     => "One more after this."
  :full            | false | _     => "No more will fit."
  :full            | true  | _     => "Make this the last."
  :none_waiting    | false | _     => "That’s the batch."
  :none_waiting    | true  | _     => "This is the last one."
  :running_long    | _     | _     => "A rollback is running long."
  :overrunning     | _     | _     => "This may run too long."
  :too_late        | _     | _     => "Past turning back."
  :closed          | _     | _     => "The window has closed."
  :turning_back    | _     | _     => "Turning back."
  :all_rolled_back | _     | _     => "All rolled back."
}

pub fn explanation(sentence: Sentence, tally: Tally) -> Text {
  match sentence {
    :time_for(fitting, waiting) => time_for(fitting, waiting)
    :left_over(waiting) => "That leaves {waiting.with_noun("server", "servers")} for another night."
    :standing => standing(tally)
    :ending_too_late => "It’s likely to end too late to turn back."
    :full_rollback_late(minutes) => "A full rollback from now would end {length(minutes)} late."
    :against_closing(:to_spare(minutes)) => "On time, with {length(minutes)} to spare."
    :against_closing(:late(minutes)) => "You’ll be back {length(minutes)} late."
    :last_call(0) => "If you’re turning back, turn back now."
    :last_call(minutes) => "{minutes} min left to decide whether to turn back."
    :if_ended_now(:to_spare(minutes)) => "If it ended now, you’d have {length(minutes)} to spare."
    :if_ended_now(:late(minutes)) => "If it ended now, you’d be back {length(minutes)} late."
  }
}

fn time_for(fitting: Int, waiting: Int) -> Text {
  if waiting == 1 { return "There’s time for the one that’s waiting." }
  if fitting < waiting {
    return "At this pace, there’s time for {fitting} of the {waiting} waiting."
  }

  if waiting == 2 { return "At this pace, there’s time for the last two." }
  "At this pace, there’s time for all {waiting} waiting."
}

pub fn standing(tally: Tally) -> Text {
  var sentence = "{tally.count(:passed)} of {tally.servers.size} passed."
  if tally.count(:failed) > 0 {
    sentence.add(" {tally.count(:failed)} failed, not rolled back.")
  }

  if tally.count(:started) > 0 { sentence.add(" {tally.count(:started)} under way.") }
  if tally.count(:rolling_back) > 0 { sentence.add(" {tally.count(:rolling_back)} rolling back.") }
  sentence
}

pub fn pace_note(pace: Pace, rollbacks: RollbackPace) -> Text {
  note = patching_note(pace)
  over = rollbacks.percent() - 100
  if over > 0 { "{note} Rollbacks are {over}% over plan." } else { note }
}

fn patching_note(pace: Pace) -> Text {
  if pace.patches == 0 { return "Going by the plan until a patch has been timed." }
  over = pace.percent() - 100
  comparison = if over == 0 {
    "as planned"
  } else if over > 0 {
    "{over}% over plan"
  } else {
    "{-over}% under plan"
  }

  note = "Tonight’s pace: {comparison}, from {pace.patches.with_noun("patch", "patches")}."
  if pace.is_held_back() { "{note} Going by the plan until three have passed." } else { note }
}

pub fn share(stage: Stage, minutes: Int) -> Text {
  verb = if stage == :rolling_back { "is" } else { "has" }
  "It {verb} {stage.label}, and holds {minutes} min of the reserve."
}

pub fn deed(tap: Tap) -> Text {
  match tap.deed {
    :mark(mark) if mark.became == :rolling_back => "began rolling back"
    :mark(mark) => mark.became.label
    :turn_back => "Turned back"
    :carry_on => "Carried on patching"
  }
}

pub fn log_entry(tap: Tap) -> Text {
  of_what = if tap.became() == :rolling_back { " of patching" } else { "" }
  match tap.as_mark()?.took_seconds {
    some(seconds) if seconds >= 60 => "{deed(tap)} after {length((seconds + 30) / 60)}{of_what}"
    some(seconds) if seconds >= 0 => "{deed(tap)} after {seconds} s{of_what}"
    else => deed(tap)
  }
}

pub fn changes(revised: Revision) -> Text {
  "If you save: {how_many(revised.added)} added, {how_many(revised.changed)} changed"
    + " and {how_many(revised.dropped.size)} dropped."
}

fn how_many(count: Int) -> Text {
  if count == 0 { "none" } else { "{count}" }
}

pub const no_name = "It needs a name."
pub const long_name = "That’s too long for a name."

pub fn listed_twice(name: Str) -> Text { "{name} is listed twice." }

pub fn bad_line(number: Int, fault: Fault) -> Text {
  what: Text = match fault {
    :missing_field => "Give a name, minutes to patch and minutes to roll back."
    :extra_field => "It has more than three fields. A new name can’t hold a comma or a tab."
    :no_name => no_name
    :long_name => long_name
    :bad_patch => "Give whole minutes to patch, from 1 to 1440."
    :bad_rollback => "Give whole minutes to roll back, from 1 to 1440."
    :repeated(name) => listed_twice(name)
  }

  "Line {number}: {what}"
}

pub fn left_out(plan: Plan) -> Text {
  "{plan.name} has been tapped, so it stays in tonight’s batch. Put back “{line_of(plan)}”."
}
