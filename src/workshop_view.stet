// The screen for building a room.
import extra/term_ui as ui
import ./board { Overlay }
import ./draft { Draft }
import ./puzzle { Puzzle }
import ./recording { Break }
import ./search_view
import ./trick { Sought }
import ./widgets { Arrow, command }
import ./workshop { Workshop }

pub type Request = play(Puzzle) | save(Puzzle) | search(Sought) | watch(title: Text, Puzzle)

// Below the room there's a row for the tape, one for a notice, and two for the longest answer.
const status_rows = 4

pub fn show(edit shop: Workshop) -> Request? {
  var request: Request? = none

  // Any key clears the notice, unless it's meant for a question.
  ui.on_event(_ => {
    shop.notice.clear()
    false
  })

  size = "{shop.draft.room.width} by {shop.draft.room.height}"
  name = shop.saved_as?.name else "New room"
  subject = "{name}, {size}{if shop.has_changes() { " (not saved)" } else { "" }}"
  widgets.title(if shop.mode is :drawing { "DRAW" } else { "PULL" }, subject)

  // At 80 by 24 every row may be in use, so this warning takes the one of the sidebar's separator.
  warning = shop.left_out_warning()
  warning_rows = if warning is none { 0 } else { 1 }
  ui.row(height: :fill, () => {
    board.show(shop.draft.room, shop.shown_position(), shop.dead, overlay(shop))
    widgets.sidebar(() => {
      if shop.mode is :drawing { drawing_keys(edit shop) } else { pulling_keys(edit shop) }
      if warning is none { ui.separator() }
      request = common_keys(edit shop)
    })
  })

  ui.column(height: :fixed(status_rows + warning_rows), () => status(shop))
  request
}

fn overlay(shop: Workshop) -> Overlay {
  claim match shop.draft.end.broken {
    some(broken) => result.obstacle == broken.obstacle.square()
    none => result.obstacle is none
  }

  Overlay {
    cursor: if shop.mode is :drawing { shop.cursor } else { none },
    obstacle: shop.draft.end.broken.map(broken => broken.obstacle.square()),
    dots: if shop.inquiry is :answered(:bypass(bypass, _)) { bypass.dots } else { Set() },
    is_gripping: shop.mode is :pulling and shop.is_gripping,
  }
}

fn drawing_keys(edit shop: Workshop) {
  if command(:tab, "go and pull") { shop.switch_mode() }
  help: Text = if shop.pen is some(tile) { "paint {tile}" } else { "move the cursor" }
  if widgets.arrows(help) is some(direction) { shop.move_cursor(direction) }
  if command(:char('w'), "wall on or off") { shop.toggle(:wall) }
  if command(:char('g'), "goal on or off") { shop.toggle(:goal) }
  if command(:char('f'), "figure starts here") { shop.place_figure() }
  if command(:char(' '), if shop.pen is none { "drag this tile" } else { "stop dragging" }) {
    shop.toggle_pen()
  }

  widgets.legend("[ ]", "narrower, wider")
  widgets.legend("- +", "shorter, taller")
  for (key, columns, rows) in [('[', -1, 0), (']', 1, 0), ('-', 0, -1), ('+', 0, 1), ('=', 0, 1)] {
    if ui.is_pressed(:char(key)) { shop.grow(columns, rows) }
  }
}

fn pulling_keys(edit shop: Workshop) {
  if command(:tab, "go and draw") { shop.switch_mode() }
  help = if shop.is_gripping { "walk and pull" } else { "just walk" }
  if widgets.arrows(help) is some(direction) { shop.walk(direction) }
  if command(:char(' '), if shop.is_gripping { "let go" } else { "grip" }) {
    shop.is_gripping = not shop.is_gripping
  }

  if command(:char(','), "look a step back") { shop.look_earlier() }
  if command(:char('.'), "look a step on") { shop.look_later() }
  if command(:char('t'), "trick on or off") { shop.toggle_mark() }
}

fn common_keys(edit shop: Workshop) -> Request? {
  var request: Request? = none
  if command(:char('x'), "cut later steps") { shop.cut() }
  if command(:char('u'), "undo") or ui.is_pressed(:backspace) { shop.undo() }
  if command(:char('r'), "redo") { shop.redo() }
  if command(:char('p'), "play it") and shop.finished_puzzle() is some(made) {
    request = :play(made)
  }

  if shop.is_searching() {
    if command(:char('s'), "stop searching") { shop.stop_search() }
    if command(:char('b'), "stop searching") { shop.stop_search() }
  } else {
    if command(:char('s'), "seek a shortcut") { request = :search(:shortcut) }
    if command(:char('b'), "seek a bypass") { request = :search(:bypass) }
  }

  if shop.inquiry is :answered(:shortcut(shortcut)) {
    if command(:char('v'), "view the shortcut") {
      request = :watch("The shortcut", shortcut.puzzle)
    }

    if command(:char('a'), "adopt the shortcut") { shop.adopt(shortcut.puzzle) }
  } else if shop.inquiry is :answered(:bypass(bypass, _))
      and command(:char('v'), "view the bypass") {
    request = :watch("The bypass", bypass.puzzle)
  }

  if command(:enter, "save") and shop.finished_puzzle() is some(made) { request = :save(made) }
  widgets.legend("Esc", "back")
  request
}

fn status(shop: Workshop) {
  count = shop.draft.recording.steps.size
  broken = shop.draft.end.broken
  widgets.tape("Step", shop.shown_steps(), count, broken?.step, i => step_arrow(shop.draft, i))

  if shop.left_out_warning() is some(warning) { ui.text(warning, style: widgets.caution) }
  if broken is some(fault) { ui.text(describe_break(fault), style: widgets.bad) }
  if not shop.notice.is_empty() { ui.text(shop.notice, style: widgets.caution) }
  match shop.inquiry {
    :unasked => if shop.notice.is_empty() { ui.text(advice(shop)) }
    :running(seeker, _) => search_view.progress(seeker)
    :answered(answer) => search_view.report(answer)
  }
}

fn step_arrow(draft: Draft, index: Int) -> Arrow {
  require 0 <= index < draft.recording.steps.size

  // If there's a solution, the steps shown as marked are just the trick that's searched and saved.
  claim result.is_marked == match draft.recording.puzzle(draft.room) {
    some(made) => made.marked_moves().has(draft.recording.steps.size - index)
    none => draft.recording.steps[index].is_marked
  }

  step = draft.recording.steps[index]
  is_marked = step.is_marked and index >= draft.left_out_steps()
  Arrow { direction: step.direction, shifts_crate: step.pulls, is_marked }
}

fn describe_break(broken: Break) -> Text {
  claim if broken.step > 0 {
    result.starts_with("The recording breaks at step {broken.step}: ")
  }

  (place, verb) = if broken.step == 0 { ("before", "starts in") } else { ("at", "walks into") }
  reason: Text = match broken.obstacle {
    :wall(_) => "the figure {verb} a wall"
    :crate(_) => "the figure {verb} a crate"
    :nothing_to_pull(_) => "there's no crate to pull"
  }

  "The recording breaks {place} step {max(broken.step, 1)}: {reason}."
}

fn advice(shop: Workshop) -> Str {
  if shop.draft.end.broken?.step == 0 and shop.draft.recording.steps.is_empty() {
    "Undo that with u, or start the figure somewhere else with f."
  } else if shop.draft.end.broken?.step == 0 {
    "Your steps are kept. Clear the figure's starting square, or undo with u."
  } else if shop.draft.end.broken is not none {
    "Your steps are kept. Mend the room, undo with u, or cut them off with x."
  } else if shop.draft.room.goals.is_empty() {
    "Draw the solved room. Every goal starts with a crate on it."
  } else if shop.mode is :drawing {
    "No crate could get back to a goal from a shaded square."
  } else {
    "Back away from a crate to pull it. The puzzle starts wherever you stop."
  }
}
