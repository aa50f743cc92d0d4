// crane
//
// Runs the game on the terminal until the player quits.
import cli
import cores
import io
import screen_io { ScreenIo }
import terminal
import extra/term_ui as ui
import ./app { App }
import ./interrupts { Interrupts }
import ./keyboard { Keyboard }
import ./view

// Dockside Crane: calm a swinging crate, and set it down on the barge before time runs out.
data Options is cli.Cli {}

// How long the program has to finish after a signal such as SIGTERM.
const time_to_stop = 5s

fn run_view() -> ui.Ending {
  var app = App.new()
  has_rich_color = ScreenIo.palette() is :ansi256 | :true_color
  options = ui.Options { uses_mouse: false }
  ui.run(edit app, options, (edit draft, edit provider) => with ui.View = edit provider {
    view.show(edit draft, has_rich_color)
  })
}

// The view's core ends by failing with this, which stops the keyboard's core too.
type ViewEnded { ending: ui.Ending }

fn run_view_and_keyboard() -> ui.Ending {
  with Keyboard = keyboard.Inbox.new(), Interrupts = interrupts.Mailbox.new() {
    cores.each(2, core => {
      if core == 0 {
        with ScreenIo = interrupts.Relay {} { fail ViewEnded { ending: run_view() } }
      }

      keyboard.listen()
    }) catch ended {
      return ended.ending
    }
  }

  panic("the view always has an ending")
}

// Takes over the terminal, runs the view until it ends, and then puts the terminal back.
fn run_on_screen() -> ui.Ending {
  (ending, received) = terminal.full_screen(time_to_stop, screen => with ScreenIo = screen.io() {
    run_view_and_keyboard()
  })

  // If a signal stopped the program, it exits by that signal once main has returned.
  if received is some(signal) { Signals.exit_with_signal(signal) }
  ending
}

fn main() -> u8 {
  _ = cli.read<Options>("crane") catch e { return cli.report(e) }
  ending = run_on_screen() catch e { return io.report(1, "crane: can't use the terminal: {e}") }

  match ending {
    :quit => 0
    :interrupted => 130  // as a shell reports Ctrl-C
  }
}
