// Chooses the strategy and the budget for each attempt at a case. Strategies take turns, and each
// gets twice as much of whatever it last ran out of.
import server/store
import ./names { AttemptId, Name }

// Once a strategy has crashed on a case this many times, its budget is no longer lowered there.
// It's dropped once it has done so with all the memory that it was due. A lapsed lease counts as a
// crash, since a worker that the system has killed can't report.
const max_crashes = 3

// Seconds or megabytes. The limit is over 30 years, or a petabyte.
pub type Amount = Int where 1 <= it <= 1_000_000_000

// The most of a resource that turned out to be too little, or 0 if it has never run out.
pub type Exceeded = Int where 0 <= it <= 1_000_000_000

// How much of a resource the first attempt gets, and the most that any may get.
pub data Allowance { first: Amount, most: Amount } where first <= most

pub data Plan { strategies: List<Name>, seconds: Allowance, megabytes: Allowance }

// Writes a plan in the form that a request gives it.
pub fn Plan.describe(self) -> Text {
  "{@strategies.join(",")} {@seconds.first}..{@seconds.most}s {@megabytes.first}..{@megabytes.most}MB"
}

// What one attempt is given.
pub data Step {
  strategy: Name,
  seconds: Amount,
  megabytes: Amount,
  is_lowered: Bool = false,  // Its worker had less memory than was due.
}

pub fn Step.describe(self) -> Text { "{@strategy} {@seconds} {@megabytes}" }

// The ways in which an attempt can end with no answer.
pub type Setback = out_of_time | out_of_memory | crashed

// How one strategy has done on one case.
data Track {
  tries: Int = 0,
  seconds: Exceeded = 0,
  megabytes: Exceeded = 0,
  crashes: Int = 0,                // those that were reported
  lapses: Set<AttemptId> = Set(),  // the attempts whose silence counts as a crash

  // Attempts that were lowered are counted here instead.
  lowered_crashes: Int = 0,
  lowered_lapses: Set<AttemptId> = Set(),
}

fn Track.may_be_lowered(self) -> Bool {
  @crashes + @lapses.size + @lowered_crashes + @lowered_lapses.size < max_crashes
}

// How all the strategies have done on one case.
pub type Progress { tracks: Map<Name, Track> = Map() }

pub Progress is store.Row, Equal

pub fn Progress.new() -> Progress { Progress {} }

fn Progress.track(self, strategy: Name) -> Track { @tracks.get(strategy) else Track {} }

// ## Choosing

fn Allowance.after(self, exceeded: Exceeded) -> Amount { min(max(2 * exceeded, @first), @most) }

fn Plan.allows_another_try(self, track: Track) -> Bool {
  claim result
    == (track.seconds < @seconds.most
      and track.megabytes < @megabytes.most
      and track.crashes + track.lapses.size < max_crashes)

  @seconds.after(track.seconds) > track.seconds
    and @megabytes.after(track.megabytes) > track.megabytes
    and track.crashes < max_crashes - track.lapses.size
}

// Whether a worker with this much memory has the plan's first amount.
pub fn Plan.starts_within(self, memory: Amount?) -> Bool {
  amount = memory else return true
  amount >= @megabytes.first
}

// A worker needs more than the strategy has run out of, or all that's due if that can't be lowered.
fn Plan.too_little_for(self, track: Track) -> Exceeded {
  if track.may_be_lowered() { track.megabytes } else { @megabytes.after(track.megabytes) - 1 }
}

fn Plan.can_lower_to(self, memory: Amount?, track: Track) -> Bool {
  amount = memory else return true
  @starts_within(memory) and amount > @too_little_for(track)
}

// The memory that a worker with plenty would be given.
spec fn Progress.due(self, plan: Plan, name: Name) -> Int {
  (2 * @track(name).megabytes).clamp(plan.megabytes.first, plan.megabytes.most)
}

// Reported or lapsed, and lowered or not.
spec fn Progress.all_crashes(self, name: Name) -> Int {
  track = @track(name)
  track.crashes + track.lowered_crashes + track.lapses.size + track.lowered_lapses.size
}

// The strategy has run out of the most that the plan allows, or has crashed or lapsed three times
// on attempts that weren't lowered.
spec fn Progress.has_spent(self, plan: Plan, name: Name) -> Bool {
  @track(name).seconds >= plan.seconds.most
    or @track(name).megabytes >= plan.megabytes.most
    or @track(name).crashes + @track(name).lapses.size >= 3
}

pub spec fn Progress.is_spent(self, plan: Plan) -> Bool {
  every name in plan.strategies { @has_spent(plan, name) }
}

// The worker has the plan's first amount, and enough for some strategy that may go. That's more
// than has run out, and after three crashes, all that's due.
pub spec fn Progress.has_step_within(self, plan: Plan, held_back: [Name], memory: Amount) -> Bool {
  only_held_back_are_left = every name in plan.strategies {
    held_back.has(name) or @has_spent(plan, name)
  }

  memory >= plan.megabytes.first and any name in plan.strategies {
    not @has_spent(plan, name)
      and @track(name).megabytes < memory
      and (@all_crashes(name) < 3 or memory >= @due(plan, name))
      and (only_held_back_are_left or not held_back.has(name))
  }
}

// No strategy that's left can go to a worker with this much memory, or less.
pub spec fn Progress.needs_more_than(self, plan: Plan, memory: Int) -> Bool {
  opaque

  every name in plan.strategies {
    @has_spent(plan, name)
      or @track(name).megabytes >= memory
      or (@all_crashes(name) >= 3 and @due(plan, name) > memory)
  }
}

// The most memory that's too little for every strategy that's left, whatever the plan's first
// amount.
pub fn Progress.too_little(self, plan: Plan) -> Exceeded {
  claim @needs_more_than(plan, result)

  usable = plan.strategies.filter(name => plan.allows_another_try(@track(name)))
  usable.map(name => plan.too_little_for(@track(name))).min() else 0
}

// Returns none if the case has used all that the plan allows. Among the strategies that have had
// the fewest tries, the first in the plan goes next. One that's held back waits until the rest are
// spent.
//
// If the worker has named its `memory`, the step gets no more, and the strategies that need more
// are passed over. It's none if they all do, apart from any that are still held back.
pub fn Progress.next_step(
  self,
  plan: Plan,
  held_back: [Name] = [],
  memory: Amount? = none,
) -> Step? {
  // A case is given up only when every strategy is spent.
  claim if memory is none { (result is none) == @is_spent(plan) }

  // A worker is refused only for want of memory, and never gets more than it has.
  claim if memory is some(amount) {
    (result is not none) == @has_step_within(plan, held_back, amount)
      and if result is some(step) { step.megabytes <= amount }
  }

  // A strategy that's held back goes only when each of the others is spent.
  claim if result is some(step) and held_back.has(step.strategy) {
    every name in plan.strategies {
      held_back.has(name) or not plan.allows_another_try(@track(name))
    }
  }

  // No attempt gets more than the plan allows.
  claim if result is some(step) {
    plan.strategies.has(step.strategy)
      and plan.seconds.first <= step.seconds <= plan.seconds.most
      and plan.megabytes.first <= step.megabytes <= plan.megabytes.most
  }

  // No worker repeats a strategy with a budget that's known to be too small for it.
  claim if result is some(step) {
    step.seconds > @track(step.strategy).seconds
      and step.megabytes > @track(step.strategy).megabytes
  }

  // Each budget is double the one that ran out, as far as the plan and the worker's memory allow.
  claim if result is some(step) {
    step.seconds == (2 * @track(step.strategy).seconds).clamp(plan.seconds.first, plan.seconds.most)
      and step.megabytes == min(@due(plan, step.strategy), memory else plan.megabytes.most)
  }

  // A step that gets less than is due says so, and none does after three crashes.
  claim if result is some(step) {
    step.is_lowered == (step.megabytes < @due(plan, step.strategy))
      and if step.is_lowered { @all_crashes(step.strategy) < 3 }
  }

  usable = plan.strategies.filter(name => plan.allows_another_try(@track(name)))
  strategy = try usable.min_by(name => {
    (held_back.has(name), not plan.can_lower_to(memory, @track(name)), @track(name).tries)
  })

  track = @track(strategy)
  if not plan.can_lower_to(memory, track) { return none }
  due = plan.megabytes.after(track.megabytes)
  megabytes = min(due, memory else due)
  Step {
    strategy,
    seconds: plan.seconds.after(track.seconds),
    megabytes,
    is_lowered: megabytes < due,
  }
}

// ## Recording

// Whether the budget that ran out in this step is known to be too small.
pub spec fn Progress.remembers(self, step: Step, setback: Setback) -> Bool {
  match setback {
    :out_of_time => @track(step.strategy).seconds >= step.seconds
    :out_of_memory => @track(step.strategy).megabytes >= step.megabytes
    :crashed => true
  }
}

// Whether the two have the same tries, spent budgets and reported crashes.
spec fn Track.differs_only_in_lapses(self, other: Track) -> Bool {
  identical(self, Track { ..other, lapses: @lapses, lowered_lapses: @lowered_lapses })
}

pub spec fn Progress.differs_only_in_lapses(self, other: Progress) -> Bool {
  every name: Name { @track(name).differs_only_in_lapses(other.track(name)) }
}

pub spec fn Progress.has_same_lapses(self, other: Progress) -> Bool {
  every name: Name {
    identical(@track(name).lapses, other.track(name).lapses)
      and identical(@track(name).lowered_lapses, other.track(name).lowered_lapses)
  }
}

// Whether this differs from `earlier` by just this setback, leaving lapses aside.
pub spec fn Progress.adds(self, earlier: Progress, step: Step, setback: Setback) -> Bool {
  (was, now) = (earlier.track(step.strategy), @track(step.strategy))
  now.tries == was.tries
    and now.seconds
      == (if setback is :out_of_time { max(was.seconds, step.seconds) } else { was.seconds })
    and now.megabytes
      == (if setback is :out_of_memory {
        max(was.megabytes, step.megabytes)
      } else {
        was.megabytes
      })
    and now.crashes
      == was.crashes + (if setback is :crashed and not step.is_lowered { 1 } else { 0 })
    and now.lowered_crashes
      == was.lowered_crashes + (if setback is :crashed and step.is_lowered { 1 } else { 0 })
    and every other: Name {
      other == step.strategy or @track(other).differs_only_in_lapses(earlier.track(other))
    }
}

// Under any plan, the two have dropped the same strategies.
spec fn Progress.spends_same_as(self, other: Progress) -> Bool {
  every plan: Plan {
    every name: Name { @has_spent(plan, name) == other.has_spent(plan, name) }
  }
}

pub fn Progress.count_try(edit self, strategy: Name) {
  claim every name: Name {
    @track(name) == Track { ..(old self).track(name), tries: @track(name).tries }
  }

  @tracks.get_or_insert(strategy, Track {}).tries += 1
}

pub fn Progress.record(edit self, step: Step, setback: Setback) {
  claim @adds(old self, step, setback) and @has_same_lapses(old self)

  // A crash on less memory than was due never uses up a strategy.
  claim if setback is :crashed and step.is_lowered { @spends_same_as(old self) }

  // A late report of a smaller budget doesn't undo what's been learned.
  claim every name: Name {
    @track(name).seconds >= (old self).track(name).seconds
      and @track(name).megabytes >= (old self).track(name).megabytes
  }

  edit track = @tracks.get_or_insert(step.strategy, Track {})
  match setback {
    :out_of_time => track.seconds = max(track.seconds, step.seconds)
    :out_of_memory => track.megabytes = max(track.megabytes, step.megabytes)
    :crashed if step.is_lowered => track.lowered_crashes += 1
    :crashed => track.crashes += 1
  }
}

pub spec fn Progress.has_lapse(self, strategy: Name, is_lowered: Bool, id: AttemptId) -> Bool {
  if is_lowered { @track(strategy).lowered_lapses.has(id) } else { @track(strategy).lapses.has(id) }
}

// Whether this is `earlier` with one lapse counted or not, and nothing else changed.
pub spec fn Progress.sets_lapse(
  self,
  earlier: Progress,
  step: Step,
  id: AttemptId,
  is_lapsed: Bool,
) -> Bool {
  @differs_only_in_lapses(earlier) and every name: Name {
    every is_lowered: Bool {
      every other: AttemptId {
        @has_lapse(name, is_lowered, other)
          == if name == step.strategy and is_lowered == step.is_lowered and other == id {
            is_lapsed
          } else {
            earlier.has_lapse(name, is_lowered, other)
          }
      }
    }
  }
}

// Counts an attempt's silence as a crash, or takes that back if it's still counted.
pub fn Progress.set_lapsed(edit self, step: Step, id: AttemptId, is_lapsed: Bool) {
  claim @sets_lapse(old self, step, id, is_lapsed)

  // Silence on less memory than was due never uses up a strategy.
  claim if step.is_lowered { @spends_same_as(old self) }

  edit track = @tracks.get_or_insert(step.strategy, Track {})
  edit lapses = if step.is_lowered { track.lowered_lapses } else { track.lapses }
  if is_lapsed { lapses.add(id) } else { lapses.swap_remove(id) }
}

// Whether this is `earlier` with its crashes and lapses forgotten, and nothing else.
pub spec fn Progress.forgives(self, earlier: Progress) -> Bool {
  every name: Name {
    @track(name) == Track {
      ..earlier.track(name),
      crashes: 0,
      lapses: Set(),
      lowered_crashes: 0,
      lowered_lapses: Set(),
    }
  }
}

pub fn Progress.forgive_crashes(edit self) {
  claim @forgives(old self)

  for _, edit track in @tracks {
    track.crashes = 0
    track.lapses = Set()
    track.lowered_crashes = 0
    track.lowered_lapses = Set()
  }
}
