// fence
//
// Shows the counter form on the terminal until the clerk quits.
import cli
import io
import screen_io { ScreenIo }
import terminal
import extra/term_ui as ui
import ./app { App }
import ./office
import ./view

// Checks a proposed fence against the lot's zones, and drafts the application for a variance.
data Options is cli.Cli {}

// No application is saved without the check of the limits that `save_form` makes.
claim never uses office.save_application except [App.save_form]
claim never uses office.write_text except [App.save_form]

// The village's limits are only saved by a clerk who has finished their dialog.
claim never uses office.save_limits except [App.accept_dialog]

// How long the program has to finish after a signal such as SIGTERM.
const time_to_stop = 5s

// Takes over the terminal, runs the view until it ends, and then puts the terminal back.
fn run_on_screen(edit app: App) -> ui.Ending {
  (ending, received) = terminal.full_screen(time_to_stop, screen => with ScreenIo = screen.io() {
    ui.run(edit app, (edit state, edit provider) => with ui.View = edit provider {
      view.show(edit state)
    })
  })

  // If a signal stopped the program, it exits by that signal once main has returned.
  if received is some(signal) { Signals.exit_with_signal(signal) }
  ending
}

fn main() -> u8 {
  _ = cli.read<Options>("fence") catch e { return cli.report(e) }
  in_use = office.starting_limits() catch e {
    return io.report(1, "fence: can't read the village's limits from fence-limits.json: {e}")
  }

  var app = App.new(in_use)
  ending = run_on_screen(edit app) catch e {
    return io.report(1, "fence: can't use the terminal: {e}")
  }

  match ending {
    :quit if app.ending != :interrupted => 0
    :quit | :interrupted => 130  // as a shell reports Ctrl-C
  }
}
