// The cue sheet, to print and take to the theater.
import parallel
import ./color { Color }
import ./costumes { Costume, Looks }
import ./dimmer { Scale }
import ./findings { Finding }
import ./planning { Outcome, Plan, Setting }
import ./show { Lamp, Show }

// All that's said about one cue, here and on its card. `from` is the title of the cue that it
// builds on. Each costume comes with its color.
pub data Page {
  title: Text,
  from: Text?,
  scale: Scale?,
  plan: Plan,
  costumes: List<(Costume, Color)>,
  warnings: List<Text>,
}

// There's a warning for every two costumes that look alike and for no others, or else just one, to
// say that they all do.
spec fn are_due(said: [Text], worn: [Costume], colors: [Color], below: F64) -> Bool {
  if worn.size != colors.size { return false }
  if worn.size > 2 and costumes.are_all_alike(colors, below) {
    return said.size == 1 and said[0] == "All {worn.size} costumes look alike."
  }

  (every first in 0..worn.size {
    every second in first + 1..worn.size {
      apart = color.difference_94(colors[first], colors[second])
      if apart < below {
        any warning in said { names_both(warning, worn[first], worn[second]) }
      }
    }
  })
    and every warning in said {
      any first in 0..worn.size {
        any second in first + 1..worn.size {
          color.difference_94(colors[first], colors[second]) < below
            and names_both(warning, worn[first], worn[second])
        }
      }
    }
}

spec fn names_both(warning: Str, first: Costume, second: Costume) -> Bool {
  opaque
  warning.starts_with(
    "{first.wearer} ({first.fabric}) and {second.wearer} ({second.fabric}) look alike"
  )
}

pub fn pages_of(entered: Show) -> List<Page> {
  // Each cue has a page, with its own plan and the whole cast.
  claim if succeeds { result.size == entered.cues.size }
  claim if succeeds {
    every at, made in planning.plans_of(entered) {
      identical(result[at], page(entered, at, made, costumes.measure(entered)))
    }
  }

  (plans, worn) = (planning.plans_of(entered), costumes.measure(entered))
  parallel.filled_by(plans.size, at => page(entered, at, plans[at], worn))
}

pub fn page(entered: Show, index: Size, made: Plan, worn: [Costume]) -> Page {
  claim identical(result.plan, made)
  claim result.scale == entered.cues[index].scale

  // The warnings go by the costumes' colors at this plan's levels, and by the show's own threshold.
  claim are_due(result.warnings, worn, costumes.colors_at(worn, made.levels()), entered.alike_below)

  looks = costumes.looks(worn, made.levels(), entered.alike_below)
  Page {
    title: title_of(entered, index),
    from: entered.cues[index].from.map(base => title_of(entered, base)),
    scale: entered.cues[index].scale,
    plan: made,
    costumes: List.filled_by(worn.size, at => (worn[at], looks.colors[at])),
    warnings: warnings(worn, looks),
  }
}

fn title_of(entered: Show, index: Size) -> Text { "Cue {index + 1}: {entered.cues[index].name}" }

pub fn level_text(setting: Setting) -> Text {
  claim result.bytes
    == signed_decimal(setting.level) + if setting.is_locked { " (locked)" } else { "" }

  if setting.is_locked { "{setting.level} (locked)" } else { "{setting.level}" }
}

pub fn achieved_text(outcome: Outcome) -> Text {
  claim result.starts_with("{outcome.achieved.on_screen()}")

  shown = outcome.achieved.on_screen()
  if outcome.achieved.is_beyond_screen() { "{shown} (beyond a screen)" } else { "{shown}" }
}

pub fn miss_text(outcome: Outcome) -> Text {
  claim result.starts_with("ΔE {outcome.miss.to_fixed(1)}, ")

  // A miss that shows is never called reached, nor traded off or out of reach unless a search made
  // sure.
  claim result.ends_with(
    if outcome.miss <= 2.3 {
      ", reached"
    } else if outcome.miss_alone <= 2.3 {
      ", traded off"
    } else if outcome.least_miss > 2.3 {
      ", out of reach"
    } else {
      ", not reached"
    }
  )

  "ΔE {outcome.miss.to_fixed(1)}, {outcome.verdict().words}"
}

fn warnings(worn: [Costume], looks: Looks) -> List<Text> {
  // In a blackout, a line for each pair would bury the rest of the sheet.
  if worn.size > 2 and looks.alike.size == worn.size * (worn.size - 1) / 2 {
    return ["All {worn.size} costumes look alike."]
  }

  looks.alike.map(pair => {
    apart = color.difference_94(looks.colors[pair.first], looks.colors[pair.second])
    pair_warning(worn[pair.first], worn[pair.second], apart)
  })
}

fn pair_warning(first: Costume, second: Costume, apart: F64) -> Text {
  claim names_both(result, first, second)

  "{first.wearer} ({first.fabric}) and {second.wearer} ({second.fabric}) look alike: ΔE94 {apart.to_fixed(1)}."
}

fn row(label: Str, value: Str) -> Text {
  claim result.starts_with("  {label}") and result.ends_with("{value}\n")

  "  {label.pad_end(10)}{value}\n"
}

fn levels_text(lamps: [Lamp], settings: [Setting]) -> Text {
  require settings.size == lamps.size

  // Each lamp is named once, with its own level.
  claim result
    == range_list(0, lamps.size).map(at => "{lamps[at].name} {level_text(settings[at])}").join(", ")

  List.filled_by(lamps.size, at => "{lamps[at].name} {level_text(settings[at])}").join(", ")
}

fn outcome_rows(outcome: Outcome) -> Text {
  claim result.contains(row("Achieved", achieved_text(outcome)))
  claim result.contains(row("Miss", miss_text(outcome)))

  row("Wanted", "{outcome.goal.wanted} on {outcome.goal.spot.label}")
    + row("Achieved", achieved_text(outcome))
    + row("Miss", miss_text(outcome))
}

fn rows_of(finding: Finding) -> Text {
  match finding {
    :want(outcome, _) => outcome_rows(outcome)
    :total(total) => row("Total", total)
    :note(note) => row("Note", note)
  }
}

pub fn Page.printed(self, entered: Show) -> Text {
  // All that was worked out for the cue gets onto the sheet.
  claim result.starts_with("{@title}\n{row("Levels", levels_text(entered.lamps, @plan.settings))}")
  claim if @from is some(title) { result.contains(row("From", title)) }
  claim if @scale is some(percent) { result.contains(row("Scale", "{percent}%")) }
  claim every finding in findings.of(@plan, entered.view) { result.contains(rows_of(finding)) }
  claim every outcome in @plan.outcomes() { result.contains(outcome_rows(outcome)) }
  claim if @plan.wants is :several(tradeoff) {
    result.contains(row("Total", findings.total_text(tradeoff)))
  }

  claim if findings.doubt_text(@plan) is some(doubt) { result.contains(row("Note", doubt)) }
  claim every warning in @warnings { result.contains(row("Warning", warning)) }

  var text = "{@title}\n{row("Levels", levels_text(entered.lamps, @plan.settings))}"
  if @from is some(title) { text += row("From", title) }
  if @scale is some(percent) { text += row("Scale", "{percent}%") }

  found = findings.of(@plan, entered.view)
  for at, finding in found {
    invariant every done in found[..at] { text.contains(rows_of(done)) }

    text += rows_of(finding)
  }

  for warning in @warnings { text += row("Warning", warning) }
  text
}

pub fn printed(entered: Show, pages: [Page]) -> Text {
  claim result == range_list(0, pages.size).map(at => pages[at].printed(entered)).join("\n")

  pages.map(page => page.printed(entered)).join("\n")
}
