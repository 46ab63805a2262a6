// What the author is told about a search.
import extra/term_ui as ui
import ./bypass { Hunt, Reason }
import ./puzzle { Score }
import ./search { Measure, Outcome, Search }
import ./trick { Bypass, Fate }
import ./widgets

pub fn progress(search: Search) {
  seen = search.layouts_seen().with_commas()
  ui.spinner(title: "Looking for a way with fewer {search.open_measure()}: {seen} positions so far")
}

// `yours` is the score of the solution that the search tried to beat, and `fate` is what a
// shortcut does with its trick.
pub fn report(outcome: Outcome, yours: Score, fate: Fate) {
  style = if outcome is :shortest { widgets.good } else { widgets.caution }
  ui.text(verdict(outcome, yours, fate), style: style)
}

fn verdict(outcome: Outcome, yours: Score, fate: Fate) -> Text {
  // A search that stops early says why, and rules out no more than it has tried.
  claim match outcome {
    :out_of_time(:pushes) => result == "The search ran out of time. There may still be a shortcut."
    :out_of_time(:moves) =>
      result == "The search ran out of time. No way has fewer pushes, but one may have fewer moves."
    :out_of_memory(:pushes) =>
      result == "The search ran out of memory. There may still be a shortcut."
    :out_of_memory(:moves) => result
      == "The search ran out of memory. No way has fewer pushes, but one may have fewer moves."
    :shortest =>
      result == "Your solution is the shortest. No way has fewer pushes, or as many in fewer moves."
    :shortcut(_) => result.starts_with(headline(outcome))
  }

  "{headline(outcome)} {detail(outcome, yours, fate)}"
}

fn headline(outcome: Outcome) -> Str {
  claim (result == "Your solution is the shortest.") == (outcome is :shortest)
  claim (result == "The search ran out of time.") == (outcome is :out_of_time(_))

  match outcome {
    :shortcut(_) => "There's a shortcut!"
    :shortest => "Your solution is the shortest."
    :out_of_time(_) => "The search ran out of time."
    :out_of_memory(_) => "The search ran out of memory."
  }
}

fn detail(outcome: Outcome, yours: Score, fate: Fate) -> Text {
  match outcome {
    :shortcut(found) =>
      "It takes {found.score()}, and yours takes {yours}. {meaning(found.score(), yours, fate)}"
    :shortest => "No way has fewer pushes, or as many in fewer moves."
    :out_of_time(measure) | :out_of_memory(measure) => what_is_open(measure)
  }
}

fn meaning(found: Score, yours: Score, fate: Fate) -> Text {
  match fate {
    :kept => "It keeps your trick."
    :skipped(step) => "It skips step {step}."
    :no_trick if found.pushes < yours.pushes => "It may bypass your trick."
    :no_trick => "It saves walking, but nothing saves a push."
  }
}

table what_is_open(measure: Measure) -> Str {
  :pushes => "There may still be a shortcut."
  :moves  => "No way has fewer pushes, but one may have fewer moves."
}

pub fn hunt_progress(hunt: Hunt) {
  ui.spinner(title: "Looking for a bypass: {hunt.layouts_seen().with_commas()} positions so far")
}

pub fn report_bypass(bypass: Bypass) { ui.text(describe(bypass), style: widgets.caution) }

fn describe(bypass: Bypass) -> Text {
  advice = if bypass.dots.is_empty() {
    "It uses only squares that you use."
  } else {
    "A wall on a dotted square would stop it."
  }

  "There's a bypass! It takes {bypass.puzzle.score()}, and skips step {bypass.skipped_step}. {advice}"
}

pub fn report_no_bypass(reason: Reason) {
  ui.text(explain(reason), style: if reason is :holds { widgets.good } else { widgets.caution })
}

fn explain(reason: Reason) -> Str {
  claim result.starts_with("Your trick holds.") == (reason is :holds)

  match reason {
    :holds => "Your trick holds. Every solution makes every marked push."
    :out_of_time => "The search ran out of time. There may still be a bypass."
    :out_of_memory => "The search ran out of memory. There may still be a bypass."
  }
}
