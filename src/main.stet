// ask-tree [TABLE]
//
// Runs the quiz on the terminal until the learner quits.
import cli
import io
import screen_io { ScreenIo }
import system
import terminal
import extra/term_ui as ui
import ./app { App }
import ./guide { Guide, Season }
import ./guide_csv
import ./guide_csv/mistakes { BadTable }
import ./round { Round }
import ./view

// These two calls tell of the hidden tree, so they're made only for a line that's submitted.
claim never uses Round.name except [App.submit]
claim never uses Round.inspect except [App.submit]

// Hides a tree for you to identify. TABLE is a CSV file of species to use in place of the built-in
// ones.
data Options {
  table_file: cli.File?,
  season: Season?,    // stay in one season
  seed: Int?,         // get the same trees each time
  print_table: Bool,  // print the built-in table, to save and edit
} where not (print_table and table_file is not none), "--print-table doesn't take a TABLE"

Options is cli.Cli {
  table_file as "TABLE", season as "--season", seed as "--seed N"
}

// How long the program has to finish after a signal such as SIGTERM.
const time_to_stop = 5s

// Takes over the terminal, runs the view until it ends, and then puts the terminal back.
fn run_on_screen(edit app: App) -> ui.Ending {
  (ending, received) = terminal.full_screen(time_to_stop, screen => with ScreenIo = screen.io() {
    ui.run(edit app, (edit draft, edit provider) => with ui.View = edit provider {
      view.show(edit draft)
    })
  })

  // If a signal stopped the program, it exits by that signal once main has returned.
  if received is some(signal) { Signals.exit_with_signal(signal) }
  ending
}

fn load_guide(file: cli.File?) -> Guide {
  own = file else return guide_csv.read(guide_csv.built_in)
  guide_csv.decode(io.read(own.path()))
}

fn main() -> u8 {
  options = cli.read<Options>("ask-tree") catch e { return cli.report(e) }
  if options.print_table {
    Console.print(guide_csv.built_in.trim_end())
    return 0
  }

  trees = load_guide(options.table_file) catch e {
    return match e {
      io.Error(problem) => io.report(1, "ask-tree: can't read the table: {problem}")
      BadTable(problem) =>
        io.report(1, "ask-tree: in the table, {system.unquoted_line(problem.message())}")
    }
  }

  seed = options.seed else Random.below(Int.max_value())
  var app = App.new(Frozen.of(trees), options.season, seed)
  ending = run_on_screen(edit app) catch e {
    return io.report(1, "ask-tree: can't use the terminal: {e}")
  }

  match ending {
    :quit => 0
    :interrupted => 130  // as a shell reports Ctrl-C
  }
}
