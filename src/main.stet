// lotwon FOLDER
//
// Replays the auction whose records are in FOLDER, on the terminal.
import cli
import io
import screen_io { ScreenIo }
import system
import terminal
import extra/term_ui as ui
import ./app { App }
import ./outbox
import ./sale_folder { SaleFolder }
import ./sheets
import ./view

// Nothing is written except by a save, so the claims in outbox cover all that reaches the disk.
claim never uses files except [io.exists, io.read, outbox.save_notes]

// Replays the bids of the sale whose CSV files are in FOLDER.
data Options { folder: cli.File }

Options is cli.Cli { folder as "FOLDER" }

// How long the program has to finish after a signal such as SIGTERM.
const time_to_stop = 5s

// Takes over the terminal, runs the view until it ends, and then puts the terminal back.
fn run_on_screen(edit app: App, folder: SaleFolder) -> ui.Ending {
  (ending, received) = terminal.full_screen(time_to_stop, screen => with ScreenIo = screen.io() {
    ui.run(edit app, (edit draft, edit provider) => with ui.View = edit provider {
      view.show(edit draft, folder)
    })
  })

  // If a signal stopped the program, it exits by that signal once main has returned.
  if received is some(signal) { Signals.exit_with_signal(signal) }
  ending
}

fn main() -> u8 {
  options = cli.read<Options>("lotwon") catch e { return cli.report(e) }
  var folder = SaleFolder(options.folder.path())
  records = folder.read_sale() catch e {
    return match e {
      io.Error(problem) => io.report(1, "lotwon: {problem}")
      sheets.Mistake(mistake) => io.report(1, "lotwon: {system.unquoted_line(mistake.describe())}")
    }
  }

  var app = App.new(records) catch e {
    return io.report(1, "lotwon: {system.unquoted_line(e.describe())}")
  }

  ending = run_on_screen(edit app, folder) catch e {
    return io.report(1, "lotwon: can't use the terminal: {e}")
  }

  match ending {
    :quit => 0
    :interrupted => 130  // as a shell reports Ctrl-C
  }
}
