// The collection's screen, and the way from it to the others.
import extra/term_ui as ui
import ./app { App }
import ./board
import ./game { Demo, Game }
import ./game_view
import ./question_view
import ./widgets { command }
import ./workshop { Workshop }
import ./workshop_view

// This runs again after every key or timer, so the state only changes inside a handler.
pub fn show(edit app: App) {
  take_alt_and_escape(edit app)

  // A Ctrl-C that isn't taken here ends the program.
  ui.intercept_keys(event => {
    asks = event is :key(:char('c'), :ctrl) and app.has_unsaved_room() and not app.is_quitting()
    if asks { app.ask(:quit) }
    asks
  })

  is_covered = app.question() is not none
  if edit app.demo is some(demo) {
    game_view.watch(edit demo, is_covered)
  } else if edit app.game is some(current) {
    if game_view.play(edit current) { app.demo = Demo(current.title, current.puzzle) }
  } else if edit app.workshop is some(shop) {
    match workshop_view.show(edit shop) {
      some(:save(made)) => {
        app.typed_name = shop.saved_as?.name else ""
        app.ask(:name(made, shop.left_out_warning()))
      }
      some(:play(made)) => app.game = Game("Your draft", made)
      some(:search(sought)) => shop.start_search(sought, app.limits, ui.elapsed())
      some(:watch(title, found)) => app.demo = Demo(title, found)
      none => {}
    }
  } else {
    collection_screen(edit app)
  }

  for dialog in copy app.dialogs { question_view.show(edit app, dialog) }

  // A search goes on behind any screen that covers the workshop, since its clock does.
  if edit app.workshop is some(shop) and shop.is_searching() and ui.every("search", 1ms) {
    shop.continue_search(ui.elapsed())
  }
}

// A key with Alt does nothing, and only an Esc that stands alone goes back. The library reports
// Alt-Esc as two Escs at once, so an Esc is held until the keys that came with it have been seen.
fn take_alt_and_escape(edit app: App) {
  ui.intercept_keys(event => {
    has_alt = app.is_escape_held or (event is :key(_, mods) and mods.has_alt)
    app.is_escape_held = not has_alt and event is :key(:escape, :plain)
    has_alt or app.is_escape_held
  })

  if app.is_escape_held and ui.after("escape", 1ms) {
    app.is_escape_held = false
    app.go_back()
  }
}

fn collection_screen(edit app: App) {
  widgets.title("CRATES", app.entries.size.with_noun("room", "rooms"))
  ui.row(height: :fill, () => {
    preview(app)
    widgets.sidebar(() => {
      ui.panel("Rooms", () => {
        app.selected =
          ui.list("rooms", app.entries.size, app.selected, i => ui.label(app.entries[i].name))
      })

      if app.selection() is some(entry) {
        if command(:enter, "play") { app.game = Game(entry.name, entry.puzzle) }
        if command(:char('v'), "view the solution") { app.demo = Demo(entry.name, entry.puzzle) }
        if command(:char('e'), "edit") { app.open_workshop(Workshop.open(entry)) }
        if command(:char('d'), "delete") { app.ask(:remove(entry)) }
      }

      if command(:char('n'), "build a new room") { app.open_workshop(Workshop.blank()) }
      if command(:char('q'), "quit") { ui.quit() }
    })
  })
}

fn preview(app: App) {
  ui.column(width: :fill, () => {
    entry = app.selection() else return ui.column(padding: (4, 3), () => ui.text(welcome))
    board.show(entry.puzzle.room, entry.puzzle.start, Set())
    ui.label("Its solution has {entry.puzzle.score()}.", align: :center)
  })
}

const welcome = """
  There are no rooms here yet. Press n to build one.

  You start from the solved room, and walk backward, pulling crates off their goals. Wherever you stop is a puzzle, and your walk in reverse solves it.
  """
