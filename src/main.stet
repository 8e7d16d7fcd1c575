// laps REGATTA LOG... [--show SECTION]...
//
// Reads the files, and prints the report. No other module uses a port.
import cli
import io
import system
import ./logs
import ./reconstruction { Reconstruction }
import ./regatta_file
import ./report { Section }

// Reconstructs dinghy races from hurried sightings of sail numbers.
data Options {
  regatta: cli.File,    // the fleets, with their courses, boats and starts
  logs: LogFiles,       // the sightings, in lines such as: 10:42:13 windward 3412 ?87
  show: List<Section>,  // print only this part of the report
}

type LogFiles = List<cli.File> where it.size > 0

Options is cli.Cli { regatta as "REGATTA", logs as "LOG", show as "--show" }

const usual_sections: List<Section> = [:results, :doubts, :laps]

// A stray byte spoils only the word that it's in.
fn read_text(file: cli.File) -> Text { io.read(file.path()).utf8_lossy() }

fn reconstruct(options: Options) -> Reconstruction {
  regatta = regatta_file.parse(read_text(options.regatta))
  var files = List<logs.Log>()
  for file in options.logs {
    files.push(logs.Log { name: file.text(), text: read_text(file) })
  }

  book = logs.read(regatta, files)
  Reconstruction(regatta, book)
}

fn complain(exit_code: u8, message: Str) -> u8 {
  io.report(exit_code, "laps: {system.unquoted_line(message)}")
}

fn main() -> u8 {
  options = cli.read<Options>("laps") catch e { return cli.report(e) }
  day = reconstruct(options) catch e {
    return complain(2, match e {
      io.Error(error) => "{error}"
      regatta_file.Mistake(mistake) => "{options.regatta.text()}:{mistake.line}: {mistake.message}"
    })
  }

  text = report.write(day, if options.show.is_empty() { usual_sections } else { options.show })
  io.with_stdout(add => add(text)) catch e { return complain(3, "the output is incomplete: {e}") }

  var exit_code: u8 = 0
  for problem in day.book.unreadable {
    exit_code = complain(1, "{problem.source.show()}: left out: {problem.reason}")
  }

  exit_code
}
