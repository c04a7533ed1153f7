// A plain model of a night, written from README.md's rules, and sharing no code with them. It has
// no log of taps, and undoes one by going back to a copy of its progress.
import ./outlook { Verdict }
import ./server { Outcome, Plan, Stage }

// With so few names, steps often meet on one server, and edits often ask for a name that's taken.
pub type Host = ash | birch | cedar | damson | elm
pub type Length = Int where 1 <= it <= 20
pub type Pause = Int where 0 <= it <= 1500
pub type Few = Int where 1 <= it <= 3
pub type WindowMinutes = Int where 1 <= it <= 120
pub data Entry { host: Host, patch: Length, rollback: Length }

pub fn Entry.plan(self) -> Plan {
  Plan { name: @host.name, patch: @patch, rollback: @rollback }
}

pub type Step =
  | start(Host)
  | record(Host, Outcome)
  | begin_rollback(Host)
  | ended_earlier(Host)
  | turn_back
  | carry_on
  | undo
  | redo
  | wait(Pause)
  | add(Entry)
  | revise(Host, Entry)
  | remove(Host)
  | move(Host, Host?)
  | relist(List<Entry>)
  | move_closing(WindowMinutes)
  | move_on

// A start, a wait and a result seldom line up by chance, so whole patches are generated too, and
// whole rollbacks and second thoughts. Nor is a list often free of repeats, so some have them
// taken out.
pub type Turn =
  | step(Step)
  | patch(Host, Pause, Outcome)
  | roll_back(Host, Pause)
  | forget_to_tap(Host, Pause)
  | undo_too_many(Few, meanwhile: Step)
  | proper_list(List<Entry>)

pub fn steps_of(turns: [Turn]) -> List<Step> {
  var steps = List<Step>()
  for turn in turns {
    match turn {
      :step(step) => steps.push(step)
      :patch(host, took, outcome) =>
        steps.extend([:start(host), :wait(took), :record(host, outcome)])
      :roll_back(host, took) =>
        steps.extend([:begin_rollback(host), :wait(took), :record(host, :rolled_back)])
      :forget_to_tap(host, pause) =>
        steps.extend([:begin_rollback(host), :wait(pause), :ended_earlier(host)])
      :undo_too_many(count, meanwhile) =>
        steps.extend(List.filled(count, Step.undo) + [meanwhile] + List.filled(count, Step.redo))
      :proper_list(entries) =>
        steps.push(:relist(Map.of(entries, entry => (entry.host.name, entry)).values()))
    }
  }

  steps
}

pub data Row { id: Int, entry: Entry }
data Ended { id: Int, outcome: Outcome, took: Int, is_rolled_back: Bool = false }

data Progress {
  stages: Map<Int, Stage> = Map(),
  since: Map<Int, Int> = Map(),
  rolling_since: Map<Int, Int> = Map(),
  rollbacks_begun: List<Int> = [],  // Each server is here once, by its latest rollback.
  ended: List<Ended> = [],
  timed_rollbacks: List<(Int, Int)> = [],  // Each has its server and its seconds.
  held: List<Int> = [],                    // The servers in the reserve, newest first.
  is_turning_back: Bool = false,
  last_rolled_back_at: Int? = none,
}

// Its times are in seconds from the window's opening.
pub type Model {
  pub readonly rows: List<Row> = [],
  pub readonly now: Int = 0,
  pub readonly closes_at: Int = 3600,
  added: Int = 0,
  chosen: Row? = none,
  progress: Progress = Progress {},
  earlier: List<Progress> = [],
  later: List<Progress> = [],
}

pub fn Model.new(batch: [Entry]) -> Model {
  var model = Model {}
  for entry in batch { model.take_step(:add(entry)) }
  model
}

pub fn Model.row(self, host: Host) -> Row? { @rows.first_where(row => row.entry.host == host) }

fn Model.entry(self, id: Int) -> Entry {
  @rows.first_where(row => row.id == id)?.entry else panic("a server that was tapped stays")
}

pub fn Model.stage(self, row: Row) -> Stage { @progress.stages.get(row.id) else :waiting }

pub fn Model.way_back(self) -> List<Entry> {
  running = @progress.held.filter(id => @progress.rolling_since.has(id))
  (running + @progress.held.filter(id => not running.has(id))).map(id => @entry(id))
}

pub fn Model.reserve(self) -> Int { @way_back().sum(entry => @rollback_estimate(entry.rollback)) }
pub fn Model.is_turning_back(self) -> Bool { @progress.is_turning_back }
pub fn Model.can_undo(self) -> Bool { not @earlier.is_empty() }
pub fn Model.can_redo(self) -> Bool { not @later.is_empty() }

fn scaled(patch: Int, took: Int, planned: Int, passes: Int) -> Int {
  if planned == 0 { return patch }
  var minutes = if passes < 3 { patch } else { 1 }
  while minutes * planned < patch * took { minutes += 1 }
  minutes
}

// The seconds that the patches that have ended took, and were planned to, and how many passed.
fn Model.timings(self) -> (Int, Int, Int) {
  var took = 0, planned = 0, passes = 0
  for ended in @progress.ended {
    plan = @entry(ended.id).patch
    rollback = if ended.outcome == :rolled_back { @entry(ended.id).rollback } else { 0 }
    patching = ended.took - 60 * rollback
    if (ended.outcome == :passed and patching >= 30)
        or (ended.outcome != :passed and patching > 60 * scaled(plan, took, planned, passes)) {
      took += patching
      planned += 60 * plan
      if ended.outcome == :passed { passes += 1 }
    }
  }

  (took, planned, passes)
}

// It tries every choice of the running patches that count, and takes the longest estimate.
pub fn Model.estimate(self, patch: Int) -> Int {
  (ended_took, ended_planned, passes) = @timings()
  var choices: List<(Int, Int)> = [(ended_took, ended_planned)]
  for id, since in @progress.since {
    plan = 60 * @entry(id).patch
    on_pace = if ended_planned == 0 { plan } else { plan * ended_took / ended_planned }
    if @now - since >= 30 and @now - since > on_pace {
      choices += choices.map(((took, planned)) => (took + @now - since, planned + plan))
    }
  }

  choices.map(((took, planned)) => scaled(patch, took, planned, passes)).max()
    else panic("she can always choose none")
}

fn nearest(rollback: Int, took: Int, planned: Int) -> Int {
  var minutes = rollback
  while (2 * minutes + 1) * planned <= 2 * rollback * took { minutes += 1 }
  minutes
}

pub fn Model.rollback_estimate(self, rollback: Int) -> Int {
  var took = 1, planned = 1, all_took = 0, all_planned = 0
  for (id, seconds) in @progress.timed_rollbacks {
    if seconds < 30 { continue }
    all_took += seconds
    all_planned += 60 * @entry(id).rollback
    kept_within = seconds <= 60 * nearest(@entry(id).rollback, took, planned)
    if kept_within and all_took * planned > took * all_planned { continue }
    took = all_took
    planned = all_planned
  }

  nearest(rollback, took, planned)
}

fn Model.seconds_for(self, row: Row) -> Int {
  60 * (@estimate(row.entry.patch) + @rollback_estimate(row.entry.rollback))
}

pub fn Model.turn_back_at(self) -> Int {
  var moment = @closes_at - 60 * @reserve()
  for id, since in @progress.rolling_since {
    moment += min(@now - since, 60 * @rollback_estimate(@entry(id).rollback))
  }

  moment
}

pub fn Model.back_by(self) -> Int {
  var moment = @now + @closes_at - @turn_back_at()
  while moment % 60 != 0 { moment += 1 }
  moment
}

pub fn Model.got_back_at(self) -> Int? {
  if @is_turning_back() and @progress.held.is_empty() {
    @progress.last_rolled_back_at
  } else {
    none
  }
}

fn Model.seconds_to_turn_back(self) -> Int { @turn_back_at() - @now }

// The rollbacks that have run longer than their estimates, oldest first.
pub fn Model.overdue(self) -> List<Host> {
  @progress.rollbacks_begun
    .filter(
      id => @progress.rolling_since.get(id) is some(since)
        and @now - since > 60 * @rollback_estimate(@entry(id).rollback)
    )
    .map(id => @entry(id).host)
}

pub fn Model.can_start(self, row: Row) -> Bool {
  not @progress.held.has(row.id) and @seconds_for(row) + 60 * @reserve() <= @closes_at - @now
}

pub fn Model.busy_seconds(self) -> Int {
  (took, planned, passes) = @timings()
  var seconds = 0
  for id, since in @progress.since {
    seconds += max(0, since + 60 * scaled(@entry(id).patch, took, planned, passes) - @now)
  }

  seconds
}

pub fn Model.fitting(self) -> List<Row> {
  var fitting = List<Row>(), used = @busy_seconds()
  for row in @rows {
    if @stage(row) != :waiting or used + @seconds_for(row) > @seconds_to_turn_back() { continue }
    used += @seconds_for(row)
    fitting.push(row)
  }

  fitting
}

pub fn Model.verdict(self) -> Verdict {
  if @is_turning_back() and @progress.held.is_empty() { return :all_rolled_back }
  if @now >= @closes_at { return :closed }
  if @is_turning_back() { return :turning_back }
  if @seconds_to_turn_back() < 0 { return :too_late }
  if @seconds_to_turn_back() < @busy_seconds() { return :overrunning }
  if not @overdue().is_empty() { return :running_long }
  if not @fitting().is_empty() { return :fits }
  if @rows.any(row => @stage(row) == :waiting) { :full } else { :none_waiting }
}

pub fn Model.is_patching(self) -> Bool { @progress.since.size > 0 }
pub fn Model.is_rolling_back(self) -> Bool { @progress.rolling_since.size > 0 }
fn Model.is_busy(self) -> Bool { @is_patching() or @is_rolling_back() }

// The server that's on the card to be started next, if there is one.
pub fn Model.card(self) -> Row? {
  if not @is_busy() and @verdict() == :fits { @chosen } else { none }
}

pub fn Model.take_step(edit self, step: Step) {
  was = (@rows, @earlier.size, @closes_at)
  @apply(step)
  has_changed = was != (@rows, @earlier.size, @closes_at)
  if has_changed and step is not :undo | :redo { @later.clear() }
  if has_changed or step == :move_on { @chosen = @fitting().first() }
}

fn Model.apply(edit self, step: Step) {
  match step {
    :start(host) => @start(@row(host) else return)
    :record(host, outcome) => @record(@row(host) else return, outcome)
    :begin_rollback(host) => @begin_rollback(@row(host) else return)
    :ended_earlier(host) => @end_earlier(@row(host) else return)
    :turn_back => if @reserve() > 0 { @set_turning_back(true) }
    :carry_on => @set_turning_back(false)
    :undo => if @earlier.pop() is some(was) { @later.push(replace(edit @progress, was)) }
    :redo => if @later.pop() is some(was) { @earlier.push(replace(edit @progress, was)) }
    :wait(seconds) => @now += seconds
    :add(entry) => if @row(entry.host) is none {
      @rows.push(Row { id: @added, entry })
      @added += 1
    }
    :revise(host, entry) => if entry.host == host or @row(entry.host) is none {
      for edit row in @rows {
        if row.entry.host == host { row.entry = entry }
      }
    }
    :remove(host) => if @row(host) is some(row) and @stage(row) == :waiting {
      @rows.retain(other => other != row)
    }
    :move(host, ahead_of) => if @row(host) is some(row) {
      @rows.retain(other => other != row)
      @rows.insert(@rows.find_where(other => other.entry.host == ahead_of) else @rows.size, row)
    }
    :relist(entries) => if @can_relist(entries) { @relist(entries) }
    :move_closing(minutes) => @closes_at = 60 * minutes
    :move_on => {}
  }
}

pub fn is_proper_list(entries: [Entry]) -> Bool {
  not entries.is_empty() and Host.all.all(host => entries.count(entry => entry.host == host) <= 1)
}

pub fn Model.can_relist(self, entries: [Entry]) -> Bool {
  is_proper_list(entries)
    and @rows.all(
      row => @stage(row) == :waiting or entries.any(entry => entry.host == row.entry.host)
    )
}

// How many servers a list would add, change and drop.
pub fn Model.counts(self, entries: [Entry]) -> (Int, Int, Int) {
  added = entries.count(entry => @row(entry.host) is none)
  unchanged = entries.count(entry => @row(entry.host)?.entry == entry)
  (added, entries.size - added - unchanged, @rows.size + added - entries.size)
}

fn Model.relist(edit self, entries: [Entry]) {
  for entry in entries {
    @apply(:add(entry))
    @apply(:revise(entry.host, entry))
    @apply(:move(entry.host, none))
  }

  @rows.remove_range(0, @rows.size - entries.size)
}

fn Model.set_turning_back(edit self, is_turning_back: Bool) {
  if @progress.is_turning_back == is_turning_back { return }
  @earlier.push(@progress)
  @progress.is_turning_back = is_turning_back
}

fn Model.start(edit self, row: Row) {
  if not @can_start(row) { return }
  @earlier.push(@progress)
  @progress.stages[row.id] = :started
  @progress.is_turning_back = false
  @progress.since[row.id] = @now
  @progress.held.insert(0, row.id)
}

fn Model.begin_rollback(edit self, row: Row) {
  if not @progress.held.has(row.id) or @progress.rolling_since.has(row.id) { return }
  @earlier.push(@progress)
  @progress.stages[row.id] = :rolling_back
  @progress.rolling_since[row.id] = @now
  @progress.rollbacks_begun = @progress.rollbacks_begun.filter(id => id != row.id) + [row.id]
  if @progress.since.swap_remove(row.id) is some(since) {
    @progress.ended.push(Ended { id: row.id, outcome: :failed, took: @now - since })
  }
}

// Only a running rollback's card offers this.
fn Model.end_earlier(edit self, row: Row) {
  if not @progress.rolling_since.has(row.id) { return }
  @record(row, :rolled_back)
  _ = @progress.timed_rollbacks.pop()
}

fn Model.record(edit self, row: Row, outcome: Outcome) {
  stage: Stage = match outcome {
    :passed => :passed
    :failed => :failed
    :rolled_back => :rolled_back
  }

  if @stage(row) == stage { return }
  @earlier.push(@progress)
  @progress.stages[row.id] = stage
  rolling_since = @progress.rolling_since.swap_remove(row.id)
  if outcome == :rolled_back and rolling_since is some(since) {
    @progress.timed_rollbacks.push((row.id, @now - since))
  }

  for edit ended in @progress.ended {
    if ended.id != row.id or ended.is_rolled_back { continue }
    if outcome == :failed and rolling_since is none { ended.outcome = :failed }
    if outcome == :rolled_back { ended.is_rolled_back = true }
  }

  if @progress.since.swap_remove(row.id) is some(since) {
    is_rolled_back = outcome == :rolled_back
    @progress.ended.push(Ended { id: row.id, outcome, took: @now - since, is_rolled_back })
  }

  if not @progress.held.has(row.id) { @progress.held.insert(0, row.id) }
  if outcome == :rolled_back {
    @progress.held.retain(id => id != row.id)
    @progress.last_rolled_back_at = @now
  }
}
