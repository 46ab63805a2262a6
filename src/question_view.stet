// The dialogs that come before work is saved or thrown away.
import extra/term_ui as ui
import ./app { App, Question, changed_meanwhile }
import ./widgets { command }
import ./workshop_view

pub fn show(edit app: App, question: Question) {
  left_out = if question is :name(_) and app.workshop is some(shop) {
    workshop_view.left_out_warning(shop.draft)
  } else {
    none
  }

  // That warning needs a wider dialog to stay on one line.
  width = ui.Length.fixed(if left_out is none { 50 } else { 76 })
  ui.dialog(heading(question), heading(question), width, () => ui.column(padding: (1, 0), () => {
    match question {
      :name(made) => {
        if ui.text_input("name", edit app.typed_name, placeholder: "a name") { app.save(made) }
        if left_out is some(warning) { ui.text(warning, style: widgets.caution) }
        ui.separator()
        widgets.legend("Enter", "save")
      }
      :replace(made, existing, _) => if agrees(
        "Replace the room that's saved as \"{existing.name}\"?"
      ) {
        app.save(made, existing)
      }
      :remove(entry) => if agrees("Delete \"{entry.name}\" for good?") { app.remove(entry) }
      :discard => if agrees("This room isn't saved. Throw your changes away?") {
        app.workshop = none
        app.close_question()
      }
    }

    if declines() { app.close_question() }
    if question is :replace(_, _, true) { ui.text(changed_meanwhile, style: widgets.bad) }
    if not app.problem.is_empty() { ui.text(app.problem, style: widgets.bad) }
  }))
}

pub fn confirm_quit(edit app: App) {
  ui.dialog("Quit", "Quit", width: :fixed(62), () => ui.column(padding: (1, 0), () => {
    if agrees("This room isn't saved. Quit and throw your changes away?") { ui.quit() }
    if declines() { app.is_quitting = false }
  }))
}

table heading(question: Question) -> Str {
  :name(_)          => "Save as"
  :replace(_, _, _) => "Replace"
  :remove(_)        => "Delete"
  :discard          => "Leave"
}

fn agrees(question: Str) -> Bool {
  ui.text(question)
  ui.separator()
  command(:char('y'), "yes")
}

fn declines() -> Bool {
  widgets.legend("Esc", "cancel")
  ui.is_pressed(:char('n'))
}
