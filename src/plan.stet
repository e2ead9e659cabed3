// A workout as one runner would run it on one watch.
import ./measure { Amount, Effort, Figure, PaceFigure, PaceUnit, Speed }
import ./race { Race, race_time }
import ./runners { Runner }
import ./shorthand { Reading }
import ./source { Mistake }
import ./workout { Item, Step, max_steps, unfold }

// How many steps the watch holds.
pub type StepLimit = Int where 1 <= it <= max_steps

pub data PacedStep { step: Step, seconds: Figure, meters: Figure, target_pace: PaceFigure? = none }

pub type Plan {
  pub readonly items: List<Item>,
  pub readonly steps: List<PacedStep>,
  pub readonly mistakes: List<Mistake>,
  pub readonly runner: Runner,
  pub readonly limit: StepLimit,
  pub readonly seconds: Figure,
  pub readonly meters: Figure,
}
  claim every paced in @steps { is_paced_for(paced, @runner) }
  // A part of the workout is never passed off as its total.
  claim if @steps.size > max_steps {
    @seconds is :unknown and @meters is :unknown
  } else {
    is_total(@seconds, @steps.map(paced => paced.seconds))
      and is_total(@meters, @steps.map(paced => paced.meters))
  }

pub fn Plan.new(reading: Reading, runner: Runner, limit: StepLimit) -> Plan {
  claim result.steps.map(paced => paced.step) == unfold(reading.items)
  claim result.mistakes == reading.mistakes and result.runner == runner and result.limit == limit

  steps = unfold(reading.items).map(step => pace_step(step, runner))
  is_whole = steps.size <= max_steps
  seconds = if is_whole { total(steps.map(paced => paced.seconds)) } else { Figure.unknown }
  meters = if is_whole { total(steps.map(paced => paced.meters)) } else { Figure.unknown }
  Plan { items: reading.items, steps, mistakes: reading.mistakes, runner, limit, seconds, meters }
}

// Returns whether the workout has more steps than were unfolded.
pub fn Plan.is_cut_short(self) -> Bool { @steps.size > max_steps }

// Returns the position of the first step that the watch has no room for.
pub fn Plan.overflow(self) -> Size? {
  claim (result is none) == (@steps.size <= @limit)
  claim if result is some(index) { index < @steps.size and @steps[..index].size == @limit }

  if @steps.size > @limit { @limit } else { none }
}

pub fn Plan.has_targets(self) -> Bool { @steps.any(paced => paced.step.target is not none) }

// Returns whether a step has a race pace, and the runner has no result to take it from.
pub fn Plan.needs_result(self) -> Bool {
  claim result
    == (@runner.results.is_empty()
      and @steps.any(paced => paced.step.target?.goal is some(:race(_))))

  @steps.any(paced => paced.target_pace?.seconds is some(:unknown))
}

pub fn Plan.has_predicted_pace(self) -> Bool {
  @steps.any(paced => paced.target_pace?.seconds is some(:estimated(_)))
}

// Returns the efforts whose pace the workout needs, and the runner doesn't have.
pub fn Plan.missing_paces(self) -> List<Effort> {
  Effort.all.filter(
    effort => effort != :rest
      and not @runner.paces.has(effort)
      and @steps.any(paced => paced.step.effort == effort and paced.step.target is none)
  )
}

fn pace_step(step: Step, runner: Runner) -> PacedStep {
  claim result.step == step and is_paced_for(result, runner)

  match step.target?.goal {
    none => pace_by_effort(step, runner)
    some(:pace(pace)) => {
      target_pace = PaceFigure { seconds: :exact(pace.seconds), per: pace.per }
      PacedStep { ..estimate(step, pace.speed()), target_pace }
    }
    some(:race(race)) => pace_by_race(step, race, runner)
    some(:time(seconds)) => pace_by_time(step, seconds, runner.pace_unit())
  }
}

fn pace_by_race(step: Step, race: Race, runner: Runner) -> PacedStep {
  per = runner.pace_unit()
  time = race_time(runner.results, race) else return PacedStep {
    ..estimate(step, none),
    target_pace: PaceFigure { seconds: :unknown, per },
  }

  speed = Speed { meters: race, seconds: time.seconds }
  pace = speed.seconds_per(per)
  seconds: Figure = if time.is_predicted { :estimated(pace) } else { :exact(pace) }
  PacedStep { ..estimate(step, speed), target_pace: PaceFigure { seconds, per } }
}

fn pace_by_time(step: Step, seconds: Amount, per: PaceUnit) -> PacedStep {
  :meters(meters) = step.length.value else panic("a step with a time to meet has a distance")
  target_pace = PaceFigure { seconds: :exact(Speed { meters, seconds }.seconds_per(per)), per }
  PacedStep { step, seconds: :exact(seconds), meters: :exact(meters), target_pace }
}

fn pace_by_effort(step: Step, runner: Runner) -> PacedStep {
  if step.effort == :rest and step.length.value is :seconds(seconds) {
    return PacedStep { step, seconds: :exact(seconds), meters: :exact(0) }
  }

  pace = if step.effort == :rest { none } else { runner.paces.get(step.effort) }
  estimate(step, pace?.speed())
}

fn estimate(step: Step, speed: Speed?) -> PacedStep {
  match step.length.value {
    :meters(meters) => {
      seconds = speed.map(known => Figure.estimated(known.seconds_for(meters))) else :unknown
      PacedStep { step, seconds, meters: :exact(meters) }
    }
    :seconds(seconds) => {
      meters = speed.map(known => Figure.estimated(known.meters_in(seconds))) else :unknown
      PacedStep { step, seconds: :exact(seconds), meters }
    }
  }
}

pub fn total(figures: [Figure]) -> Figure {
  claim is_total(result, figures)

  var sum: Size = 0, is_estimated = false
  for at, figure in figures {
    // Both describe the figures so far.
    invariant sum == figures[..at].sum(amount_in)
    invariant is_estimated == figures[..at].any(each => each is :estimated(_))

    sum += figure.amount() else return :unknown
    if figure is :estimated(_) { is_estimated = true }
  }

  if is_estimated { :estimated(sum) } else { :exact(sum) }
}

// A step with a target is run at that target's pace, and shows it.
spec fn is_paced_for(paced: PacedStep, runner: Runner) -> Bool {
  target = paced.step.target else return paced.target_pace is none and follows_effort(paced, runner)
  shown = paced.target_pace else return false
  match target.goal {
    :pace(pace) => is_run_at(paced, pace.speed())
      and shown.seconds == :exact(pace.seconds)
      and shown.per == pace.per
    :race(race) => (shown.seconds is :unknown) == runner.results.is_empty()
      and follows_race(paced, shown, race, runner)
      and shown.per == runner.pace_unit()
    :time(seconds) => paced.step.length.value is :meters(meters)
      and paced.meters == :exact(meters)
      and paced.seconds == :exact(seconds)
      and shown.seconds == :exact(Speed { meters, seconds }.seconds_per(shown.per))
      and shown.per == runner.pace_unit()
  }
}

// The estimate comes from the unrounded pace. What's shown is marked unless the race was run.
spec fn follows_race(paced: PacedStep, shown: PaceFigure, race: Race, runner: Runner) -> Bool {
  time =
    race_time(runner.results, race) else return is_run_at(paced, none) and shown.seconds is :unknown
  speed = Speed { meters: race, seconds: time.seconds }
  pace = speed.seconds_per(shown.per)
  is_run_at(paced, speed)
    and if runner.results.has(race) {
      shown.seconds == :exact(pace)
    } else {
      shown.seconds == :estimated(pace)
    }
}

// A step with no target is run at this runner's pace for its effort. A rest covers no ground.
spec fn follows_effort(paced: PacedStep, runner: Runner) -> Bool {
  if paced.step.effort != :rest {
    return is_run_at(paced, runner.paces.get(paced.step.effort)?.speed())
  }

  match paced.step.length.value {
    :meters(_) => is_run_at(paced, none)
    :seconds(seconds) => paced.seconds == :exact(seconds) and paced.meters == :exact(0)
  }
}

// The length that the coach wrote is exact and unchanged. The other is marked as an estimate, and
// comes from this speed.
spec fn is_run_at(paced: PacedStep, speed: Speed?) -> Bool {
  match paced.step.length.value {
    :meters(meters) => paced.meters == :exact(meters)
      and if speed is some(known) {
        paced.seconds is :estimated(seconds) and seconds == known.seconds_for(meters)
      } else {
        paced.seconds is :unknown
      }
    :seconds(seconds) => paced.seconds == :exact(seconds)
      and if speed is some(known) {
        paced.meters is :estimated(meters) and meters == known.meters_in(seconds)
      } else {
        paced.meters is :unknown
      }
  }
}

// Two runners' steps with the same target only differ if that's a race pace, and their results do.
// So no pace for an effort can leak into one.
pub proof fn only_results_tell_runners_apart(
  mine: PacedStep,
  me: Runner,
  yours: PacedStep,
  you: Runner,
) {
  require is_paced_for(mine, me) and is_paced_for(yours, you) and mine.step == yours.step
  require mine.step.target is some(target)
    and (target.goal is not :race(_) or identical(me.results, you.results))
  claim mine.seconds == yours.seconds and mine.meters == yours.meters
}

// A total is the sum of its parts, and is only as certain as the least certain of them.
pub spec fn is_total(whole: Figure, parts: [Figure]) -> Bool {
  match whole {
    :exact(sum) => sum == parts.sum(amount_in) and parts.all(part => part is :exact(_))
    :estimated(sum) => sum == parts.sum(amount_in)
      and parts.any(part => part is :estimated(_))
      and parts.all(part => part is not :unknown)
    :unknown => parts.any(part => part is :unknown)
  }
}

spec fn amount_in(figure: Figure) -> Int {
  match figure {
    :exact(amount) | :estimated(amount) => amount
    :unknown => 0
  }
}
