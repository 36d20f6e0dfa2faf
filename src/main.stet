// parish-year FILE YEAR --out FOLDER
import cli
import io
import system
import ./dates
import ./mistakes { Mistakes }
import ./outputs { OutputFile }

// Writes a parish's calendar for one year from a file of typed lines.
data Options {
  file: cli.File,    // the parish's file of ranks, seasons, observances and services
  year: dates.Year,  // the year to write
  out: cli.File,     // the folder to write in, which is made if it's missing
}

Options is cli.Cli { file as "FILE", year as "YEAR", out as "-o --out FOLDER" }

type Failure = unreadable(io.Error) | overwrites_input(name: Text) | unwritable(io.Error)

fn publish(source: Path, year: dates.Year, folder: Path) {
  // Nothing is written until the whole file has been read, and has no mistake.
  claim before save_all(_, _, _) { outputs.make returned _ }
  claim never uses files except [files.read, save_all]

  typed = io.read(source) catch e { fail Failure.unreadable(e) }
  made = outputs.make(typed, year, Clock.now())
  save_all(made.files, folder, source) catch io.Error(e) { fail Failure.unwritable(e) }
  Console.print(made.summary)
}

fn save_all(made: [OutputFile], folder: Path, source: Path) {
  io.make_folders(folder)

  // Two runs at once take turns, so that the files all come from the same one.
  _lock = io.lock("{folder}/")
  for file in made {
    if io.is_same_file(source, "{folder}/{file.name}") { fail Failure.overwrites_input(file.name) }
  }

  for file in made { io.save("{folder}/{file.name}", file.contents) }
}

fn report(exit_code: u8, message: Str) -> u8 {
  io.report(exit_code, "parish-year: {system.unquoted_line(message)}")
}

fn main() -> u8 {
  options = cli.read<Options>("parish-year") catch e { return cli.report(e) }
  publish(options.file.path(), options.year, options.out.path()) catch e {
    return match e {
      Mistakes(found) => {
        for mistake in found.lines { _ = report(1, "line {mistake.line}: {mistake.message}") }
        report(1, "nothing was written")
      }
      outputs.EmptyYear(_) =>
        report(1, "there are no events in {options.year}, so nothing was written")
      Failure(:unreadable(cause)) => report(2, "{cause}")
      Failure(:overwrites_input(name)) => report(2, "{name} would overwrite the parish's own file")
      Failure(:unwritable(cause)) => report(3, "not every file was written: {cause}")
    }
  }

  0
}
