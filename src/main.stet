// graphs FILE
//
// Shows the graphs of the formulas in FILE until the user quits. It writes to FILE only at s.
import cli
import io
import screen_io { ScreenIo }
import system
import terminal
import extra/term_ui as ui
import ./app { App }
import ./keyboard { Keyboard, Mender, Mending }
import ./sheet { SheetError }
import ./source { Source }
import ./view { Display }

// Explores the graphs of the formulas in FILE, which has one on each line, such as y = sin(x)/x.
data Options { file: cli.File }

Options is cli.Cli { file as "FILE" }

// A file is written only by a save, and only the view saves.
claim never uses files except [io.read_text, Source.save]
claim never uses Source.save except [view.show]

// How long the program has to finish after a signal such as SIGTERM.
const time_to_stop = 5s

// Takes over the terminal, runs the view until it ends, and then puts the terminal back.
fn run_on_screen(edit display: Display) -> ui.Ending {
  (ending, received) = terminal.full_screen(time_to_stop, screen => with ScreenIo = screen.io() {
    // With the mouse off, the user can select a number and copy it. With Alt off, Esc and a key
    // that's right behind it are still two keys.
    options = ui.Options { uses_mouse: false, uses_alt: false }
    with Mending = Mender(), ScreenIo = Keyboard {} {
      ui.run(edit display, options, (edit draft, edit provider) => with ui.View = edit provider {
        view.show(edit draft)
      })
    }
  })

  // If a signal stopped the program, it exits by that signal once main has returned.
  if received is some(signal) { Signals.exit_with_signal(signal) }
  ending
}

fn report_problems(path: Path, problem: SheetError) {
  name = system.unquoted_line(path.display())
  match problem {
    :no_formulas => Log.line("graphs: {name} has no formulas")
    :mistakes(mistakes) => for mistake in mistakes {
      Log.line("{name}:{mistake.line}:{mistake.column}: {system.unquoted_line(mistake.message)}")
    }
  }
}

fn main() -> u8 {
  options = cli.read<Options>("graphs") catch e { return cli.report(e) }
  path = options.file.path()
  contents = io.read_text(path) catch e { return io.report(1, "graphs: {e}") }
  lesson = sheet.parse(contents) catch problem {
    report_problems(path, problem)
    return 1
  }

  var display = Display.new(App.new(lesson), Source(path, contents))
  ending = run_on_screen(edit display) catch e {
    return io.report(1, "graphs: can't use the terminal: {e}")
  }

  match ending {
    :quit => 0
    :interrupted => 130  // as a shell reports Ctrl-C
  }
}
