// The screens for playing a room, and for watching its solution.
import extra/term_ui as ui
import ./board { Overlay }
import ./game { Demo, Game }
import ./widgets { Arrow, command }

const demo_beat = 200ms

// Returns true when the player asks for the solution.
pub fn play(edit game: Game) -> Bool {
  var wants_solution = false
  widgets.title("PLAY", "{game.title}: {game.score()}")
  ui.row(height: :fill, () => {
    board.show(game.puzzle.room, game.position(), game.dead, Overlay {
      obstacle: game.stranded_crate(),
    })

    widgets.sidebar(() => {
      if widgets.arrows("walk and push") is some(direction) { game.move(direction) }
      if command(:char('u'), "undo") or ui.is_pressed(:backspace) { game.undo() }
      if command(:char('r'), "restart") { game.restart() }
      wants_solution = command(:char('v'), "view the solution")
      widgets.legend("Esc", "back")
    })
  })

  if game.is_won() {
    ui.label("Solved! The author took {game.puzzle.score()}.", style: widgets.good)
  } else if game.stranded_crate() is not none {
    ui.label("No crate can come back from a shaded square. Press u to undo.", style: widgets.bad)
  } else {
    ui.label("Push every crate onto a goal, and keep them off the shaded squares.")
  }

  wants_solution
}

// The solution waits while a question covers it.
pub fn watch(edit demo: Demo, is_covered: Bool) {
  widgets.title("VIEW", "{demo.game.title}: {demo.game.puzzle.score()}")
  ui.row(height: :fill, () => {
    board.show(demo.game.puzzle.room, demo.game.position(), demo.game.dead)
    widgets.sidebar(() => {
      if command(:char(' '), if demo.is_paused { "go on" } else { "pause" }) {
        demo.is_paused = not demo.is_paused
      }

      if command(:char(','), "one move back") {
        demo.is_paused = true
        demo.back()
      }

      if command(:char('.'), "one move on") {
        demo.is_paused = true
        demo.forward()
      }

      widgets.legend("Esc", "back")
    })
  })

  is_playing = not demo.is_paused and not is_covered and not demo.game.is_won()
  if is_playing and ui.every("demo", demo_beat) { demo.forward() }

  shown = demo.game.puzzle
  pushes = shown.pushes()
  marked = Set.of(shown.marked_moves())
  widgets.tape("Move", demo.game.score().moves, pushes.size, none, i => Arrow {
    direction: shown.solution[i],
    shifts_crate: pushes[i] is not none,
    is_marked: marked.has(i + 1),
  })
}
