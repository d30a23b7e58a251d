// The command line. Each command returns the text to print, once its work is done.
import cli
import io
import ./disclosure { Threshold }
import ./policy { Terms }
import ./release_folder

// Checks count tables against all that's been released, and blanks the cells that would reveal a
// tiny group, alone or by subtracting one count from another.
type Command =
  | init(folder: cli.File, districts: List<Text>, Init)  // set up a shared release folder

data Init {
  threshold: Threshold,  // the smallest positive count or difference that may be seen
  age_bands: Text,       // the finest age bands, as in 0-17,18-64,65+
}

Command is cli.Cli

Init is cli.Cli {
  threshold as "--threshold N", age_bands as "--age-bands BANDS"
}

fn init(path: Path, districts: [Text], options: Init) -> Text {
  terms = Terms {
    threshold: options.threshold,
    districts: districts.map(name => copy name.trim()),
    age_bands: options.age_bands.split(',').map(band => copy band.trim()),
  }

  release_folder.set_up(path, terms)
  "The release folder is ready, with a threshold of {terms.threshold}.\n"
}

fn run(command: Command) -> Text {
  match command {
    :init(folder, districts, options) => init(folder.path(), districts, options)
  }
}

fn main() -> u8 {
  command = cli.read<Command>("safe-tables") catch e { return cli.report(e) }
  output = run(command) catch e { return io.report(1, "safe-tables: {e}") }
  io.write_stdout(output) catch e {
    return io.report(3, "safe-tables: the command finished, but its output was lost: {e}")
  }

  0
}
