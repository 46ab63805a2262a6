// The dialogs that come before work is saved or thrown away.
import extra/term_ui as ui
import ./app { App, Dialog, Question }
import ./widgets { command }

const usual_width = 50

// These are wide enough for their words to stay on one line.
const quit_width = 62
const left_out_width = 76

table heading_and_width(question: Question) -> (Str, Size) {
  :name(_, none)    => ("Save as", usual_width)
  :name(_, some(_)) => ("Save as", left_out_width)
  :replace(_, _)    => ("Replace", usual_width)
  :remove(_)        => ("Delete", usual_width)
  :discard          => ("Leave", usual_width)
  :quit             => ("Quit", quit_width)
}

pub fn show(edit app: App, dialog: Dialog) {
  (heading, width) = heading_and_width(dialog.question)
  ui.dialog(heading, heading, width: :fixed(width), () => ui.column(padding: (1, 0), () => {
    take_answer(edit app, dialog.question)

    // `n` closes any question, just as Esc does.
    widgets.legend("Esc", "cancel")
    if ui.is_pressed(:char('n')) { app.go_back() }

    if dialog.warns_of_change {
      ui.text("Someone has changed it since you last looked.", style: widgets.bad)
    }

    if not dialog.problem.is_empty() { ui.text(dialog.problem, style: widgets.bad) }
  }))
}

fn take_answer(edit app: App, question: Question) {
  match question {
    :name(made, left_out_warning) => {
      if ui.text_input("name", edit app.typed_name, placeholder: "a name") { app.save(made) }
      if left_out_warning is some(warning) { ui.text(warning, style: widgets.caution) }
      ui.separator()
      widgets.legend("Enter", "save")
    }
    :replace(made, existing) => if agrees("Replace the room that's saved as \"{existing.name}\"?") {
      app.save(made, existing)
    }
    :remove(entry) => if agrees("Delete \"{entry.name}\" for good?") { app.remove(entry) }
    :discard => if agrees("This room isn't saved. Throw your changes away?") {
      app.workshop = none
      app.close_question()
    }
    :quit => if agrees("This room isn't saved. Quit and throw your changes away?") { ui.quit() }
  }
}

fn agrees(question: Str) -> Bool {
  ui.text(question)
  ui.separator()
  command(:char('y'), "yes")
}
