// Works out each cue's levels, and what they achieve.
import parallel
import ./color { Color }
import ./dimmer { Dimmer, Level, Span }
import ./locking
import ./mixing { Mixer }
import ./show { Cue, Goal, Lamp, Show }
import ./solver

// Leaving the cue's other wants aside, levels that it allows were found to miss by `miss_alone`,
// and none miss by less than `least_miss`.
pub data Outcome { goal: Goal, achieved: Color, miss: F64, miss_alone: F64, least_miss: F64 }

// A search that was cut short may leave it unknown whether the color can be reached.
pub table Verdict | words: Str {
  reached         | "reached"
  traded_off      | "traded off"
  not_reached     | "not reached"
  out_of_reach    | "out of reach"
}

pub fn Outcome.verdict(self) -> Verdict {
  if @miss <= color.just_noticeable { return :reached }
  if @miss_alone <= color.just_noticeable { return :traded_off }
  if @least_miss > color.just_noticeable { :out_of_reach } else { :not_reached }
}

// `total` adds up the outcomes' weighted misses, and no levels that the cue allows give less than
// `least_total`.
pub data Tradeoff { outcomes: List<Outcome>, total: F64, least_total: F64 } where outcomes.size >= 2

// What came of a cue's wants. A lone want is traded against no other, so it has no total.
pub type Wants = nothing | one(Outcome) | several(Tradeoff)

pub data Setting { level: Level, is_locked: Bool }

// There's a setting for each of the show's lamps.
pub data Plan { settings: List<Setting>, wants: Wants }

pub fn Plan.outcomes(self) -> List<Outcome> {
  match @wants {
    :nothing => []
    :one(outcome) => [outcome]
    :several(tradeoff) => tradeoff.outcomes
  }
}

pub fn Plan.levels(self) -> List<Level> {
  claim result.size == @settings.size and every at, level in result { level == @settings[at].level }

  @settings.map(setting => setting.level)
}

// Returns how far up each dimmer is, from 0 to 1.
pub fn Plan.shares(self, full: Level) -> List<F64> {
  claim result.size == @settings.size
  claim every at, setting in @settings { identical(result[at], F64(setting.level) / F64(full)) }

  @levels().map(level => F64(level) / F64(full))
}

pub fn plans_of(entered: Show) -> List<Plan> {
  // Each cue has its own plan, which builds on the plan of the cue that it's from.
  claim if succeeds { result.size == entered.cues.size }
  claim if succeeds {
    every at, cue in entered.cues {
      locking.can_all_hold(entered.lamps, cue.locks)
        and if plan(entered, cue, base_of(cue, result)) returns due { identical(result[at], due) }
    }
  }

  // Locks are checked first, since a proof can't follow a parallel loop that may fail.
  for cue in entered.cues { locking.check_locks(entered.lamps, cue.locks) }

  // The cues that start afresh needn't wait for each other.
  afresh = parallel.filled_by(entered.cues.size, at => {
    if entered.cues[at].from is not none { return none }
    some(plan(entered, entered.cues[at]) catch _ { panic("its locks were checked") })
  })

  var plans = List<Plan>()
  for at, cue in entered.cues {
    invariant plans.size == at
    invariant every done in 0..at {
      if entered.cues[done].from is some(from) { from < done }
    }

    // Each plan so far is its own cue's, whether it was made afresh or in turn.
    invariant every done in 0..at {
      earlier = entered.cues[done]
      if plan(entered, earlier, base_of(earlier, plans)) returns due { identical(plans[done], due) }
    }

    base = base_of(cue, plans)
    made = afresh[at] else plan(entered, cue, base)
    plans.push(made)
  }

  plans
}

fn base_of(cue: Cue, plans: [Plan]) -> Plan? {
  claim if cue.from is some(at) {
    result is some(base) and identical(base, plans[at])
  } else {
    result is none
  }

  plans[try cue.from]
}

// Where a lamp rests in a cue that doesn't lock it.
spec fn rest_of(at: Int, lamps: [Lamp], cue: Cue, base: Plan?) -> Int {
  require 0 <= at < lamps.size

  own = lamps[at].dimmer
  if own.is_locked { return own.level }

  unscaled = if base is some(earlier) and at < earlier.settings.size {
    earlier.settings[at].level
  } else {
    own.level
  }

  if cue.scale is some(percent) { dimmer.scaled_in(own.range, unscaled, percent) } else { unscaled }
}

// An unlocked lamp that adds any light to any spot has all of its range that's near enough to where
// it rests, and the others rest.
spec fn are_all_choices(
  spans: [Span],
  lamps: [Lamp],
  cue: Cue,
  base: Plan?,
  mixers: [Mixer],
) -> Bool {
  spans.size == lamps.size and every at, lamp in lamps {
    if not lamp.dimmer.is_locked and every lock in cue.locks { lock.lamp != at } {
      every level: Level {
        spans[at].has(level)
          == (lamp.dimmer.range.has(level)
            and dimmer.is_near(level, rest_of(at, lamps, cue, base), cue.within)
            and ((any mixer in mixers { mixer.steps.get(at) != color.black })
              or level == rest_of(at, lamps, cue, base)))
      }
    }
  }
}

// `base` is the plan of the cue that this one is `from`.
pub fn plan(entered: Show, cue: Cue, base: Plan? = none) -> Plan {
  require (base is none) == (cue.from is none)

  // A cue is refused only if its locks ask for the impossible.
  claim succeeds == locking.can_all_hold(entered.lamps, cue.locks)
  claim if succeeds { result.settings.size == entered.lamps.size }

  // Each level is within its lamp's range, and a lamp that's locked for the show keeps its level.
  claim if succeeds {
    every at, lamp in entered.lamps {
      lamp.dimmer.range.low <= result.settings[at].level <= lamp.dimmer.range.high
        and (not lamp.dimmer.is_locked or result.settings[at].level == lamp.dimmer.level)
    }
  }

  // So does a lamp that the cue locks.
  claim if succeeds {
    every lock in cue.locks { result.settings[lock.lamp].level == lock.level }
  }

  // Just those lamps are marked as locked. If the cue wants no color, the others rest.
  claim if succeeds {
    every at, lamp in entered.lamps {
      is_held = any lock in cue.locks { lock.lamp == at }
      result.settings[at].is_locked == (lamp.dimmer.is_locked or is_held)
        and (is_held
          or not cue.goals.is_empty()
          or result.settings[at].level == rest_of(at, entered.lamps, cue, base))
    }
  }

  // Unless the cue locks it, a lamp never strays from its rest, or moves without lighting a spot.
  claim if succeeds {
    every at in 0..entered.lamps.size {
      moved = (result.settings[at].level - rest_of(at, entered.lamps, cue, base)).abs()
      if every lock in cue.locks { lock.lamp != at } {
        (if cue.within is some(most) { moved <= most })
          and (moved == 0
            or any goal in cue.goals { entered.steps_at(goal.spot.patch)[at] != color.black })
      }
    }
  }

  // Each wanted color gets an outcome, which is about the levels that the plan really has.
  claim if succeeds { result.outcomes().size == cue.goals.size }
  claim if succeeds {
    every at, goal in cue.goals {
      outcome = result.outcomes()[at]
      identical(outcome.goal, goal)
        and identical(
          outcome.achieved,
          mixing.mix(entered.steps_at(goal.spot.patch), result.levels()),
        )
        and identical(
          outcome.miss,
          color.difference(outcome.achieved, color.of_screen(goal.wanted)),
        )
    }
  }

  // The search for a lone want is given all that the cue allows, and its answer and its doubt are
  // passed on.
  claim if succeeds and cue.goals is [goal] {
    mixer = mixer_of(entered, goal, 1.0)
    spans = spans_to_search(dimmers_of(entered, cue, base), cue.within, [mixer])
    solution = solver.solve_one(mixer, spans)
    are_all_choices(spans, entered.lamps, cue, base, [mixer])
      and result.levels() == solution.levels
      and mixing.are_in_spans(solution.levels, spans)
      and result.wants is :one(outcome)
      and identical(outcome.miss_alone, mixer.miss_at(solution.levels))
      and identical(outcome.least_miss, solution.least_total)
  }

  // The same goes for several wants, and their total.
  claim if succeeds and cue.goals.size >= 2 {
    mixers = weighted_mixers(entered, cue.goals)
    spans = spans_to_search(dimmers_of(entered, cue, base), cue.within, mixers)
    solution = solver.solve_several(mixers, spans)
    are_all_choices(spans, entered.lamps, cue, base, mixers)
      and result.levels() == solution.levels
      and result.wants is :several(tradeoff)
      and identical(tradeoff.total, mixing.total_miss(mixers, solution.levels))
      and identical(tradeoff.least_total, solution.least_total)
  }

  // Each of their verdicts rests on a search for that color alone, among levels that the cue
  // allows.
  claim if succeeds and cue.goals.size >= 2 {
    (mixers, dimmers) = (weighted_mixers(entered, cue.goals), dimmers_of(entered, cue, base))
    spans = spans_to_search(dimmers, cue.within, mixers)
    every at, mixer in mixers {
      alone = solve_alone(mixer, dimmers, cue.within)
      mixing.are_in_spans(alone.levels, spans)
        and identical(result.outcomes()[at].miss_alone, mixer.miss_at(alone.levels))
        and identical(result.outcomes()[at].least_miss, alone.least_total)
    }
  }

  dimmers = dimmers_of(entered, cue, base)
  match cue.goals {
    [] => Plan { settings: settings_of(dimmers, dimmers.map(each => each.level)), wants: :nothing }
    [goal] => plan_one(entered, goal, dimmers, cue.within)
    else => plan_several(entered, cue.goals, dimmers, cue.within)
  }
}

pub proof fn scale_100_changes_no_level(entered: Show, cue: Cue, base: Plan?) {
  require (base is none) == (cue.from is none), cue.scale is none

  // `plan` can't return unless `dimmers_of` does, but the prover has to be told.
  claim if dimmers_of(entered, Cue { ..cue, scale: 100 }, base) returns _
      and dimmers_of(entered, cue, base) returns _
      and plan(entered, Cue { ..cue, scale: 100 }, base) returns scaled
      and plan(entered, cue, base) returns plain {
    scaled.levels() == plain.levels()
  }
}

// So another cue's scale can reach this one's levels only through `base`.
pub proof fn other_cues_change_no_level(entered: Show, others: List<Cue>, cue: Cue, base: Plan?) {
  require (base is none) == (cue.from is none)

  claim if plan(Show { ..entered, cues: others }, cue, base) returns changed
      and plan(entered, cue, base) returns plain {
    changed.levels() == plain.levels()
  }
}

// Returns each lamp's dimmer, resting where this cue puts it. The order matters. Locks come first,
// so that neither `from` nor `scale` moves a locked lamp. `from` comes before `scale`, so that it's
// the earlier cue's level that is scaled. `within` then counts from the result.
fn dimmers_of(entered: Show, cue: Cue, base: Plan?) -> List<Dimmer> {
  dimmers = locking.with_locks(entered.lamps, cue.locks)
  List.filled_by(dimmers.size, at => {
    unscaled = if base is some(earlier) and not dimmers[at].is_locked {
      Dimmer { ..dimmers[at], level: earlier.settings[at].level }
    } else {
      dimmers[at]
    }

    unscaled.scaled(cue.scale else 100)
  })
}

fn plan_one(entered: Show, goal: Goal, dimmers: [Dimmer], within: Level?) -> Plan {
  // A lone want's weight is left out, so that it can't even change how a tie is rounded.
  mixer = mixer_of(entered, goal, 1.0)
  solution = solver.solve_one(mixer, spans_to_search(dimmers, within, [mixer]))
  Plan {
    settings: settings_of(dimmers, solution.levels),
    wants: :one(outcome_at(solution.levels, goal, mixer, solution)),
  }
}

fn plan_several(entered: Show, goals: [Goal], dimmers: [Dimmer], within: Level?) -> Plan {
  mixers = weighted_mixers(entered, goals)
  solution = solver.solve_several(mixers, spans_to_search(dimmers, within, mixers))
  outcomes = parallel.filled_by(mixers.size, at => {
    outcome_at(solution.levels, goals[at], mixers[at], solve_alone(mixers[at], dimmers, within))
  })

  total = mixing.total_miss(mixers, solution.levels)
  Plan {
    settings: settings_of(dimmers, solution.levels),
    wants: :several(Tradeoff { outcomes, total, least_total: solution.least_total }),
  }
}

// `alone` is from a search for just this color, with no weight, so its total is this want's miss.
fn outcome_at(levels: [Level], goal: Goal, mixer: Mixer, alone: solver.Solution) -> Outcome {
  Outcome {
    goal,
    achieved: mixer.color_at(levels),
    miss: mixer.miss_at(levels),
    miss_alone: mixer.miss_at(alone.levels),
    least_miss: alone.least_total,
  }
}

fn mixer_of(entered: Show, goal: Goal, weight: F64) -> Mixer {
  claim identical(result.steps, entered.steps_at(goal.spot.patch))
    and identical(result.wanted, color.of_screen(goal.wanted))
    and identical(result.weight, weight)

  Mixer { steps: entered.steps_at(goal.spot.patch), wanted: color.of_screen(goal.wanted), weight }
}

fn weighted_mixers(entered: Show, goals: [Goal]) -> List<Mixer> {
  claim result.size == goals.size
  claim every at, goal in goals {
    identical(result[at], mixer_of(entered, goal, F64(goal.weight)))
  }

  goals.map(goal => mixer_of(entered, goal, F64(goal.weight)))
}

// Searches for one color as if the cue wanted no other, until it's known whether that's in reach.
fn solve_alone(mixer: Mixer, dimmers: [Dimmer], within: Level?) -> solver.Solution {
  // Each lamp that lights this spot has all its choices, and the miss isn't weighted.
  claim any solver.solve_one(sought, spans, _, _) returned solution {
    identical(result, solution)
      and identical(sought, Mixer { ..mixer, weight: 1.0 })
      and every at, each in dimmers {
        mixer.steps[at] == color.black or spans[at] == each.choices_within(within)
      }
  }

  alone = Mixer { ..mixer, weight: 1.0 }
  spans = spans_to_search(dimmers, within, [alone])
  solver.solve_one(alone, spans, threshold: color.just_noticeable)
}

// A lamp that adds nothing to any spot is there to light something else, so it isn't moved.
fn spans_to_search(dimmers: [Dimmer], within: Level?, mixers: [Mixer]) -> List<Span> {
  List.filled_by(dimmers.size, at => {
    if mixers.all(mixer => mixer.steps[at] == color.black) {
      Span.only(dimmers[at].level)
    } else {
      dimmers[at].choices_within(within)
    }
  })
}

fn settings_of(dimmers: [Dimmer], levels: [Level]) -> List<Setting> {
  List.filled_by(dimmers.size, at => Setting {
    level: levels[at],
    is_locked: dimmers[at].is_locked,
  })
}
