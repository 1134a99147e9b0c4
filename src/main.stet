// regcheck [--once] [--resync] MAP FOLDER
//
// Checks the register traces in FOLDER against a shadow of the registers that MAP describes.
import cli
import io
import sockets
import ./checker { Checker }
import ./faults { Mode }
import ./follow
import ./register_map
import ./report { Report }
import ./trace_file { TraceFile }

// A fault reaches the report only by way of an audit.
claim before Report.add(_, _, _) inside TraceFile.continue_audit { true }

// Follows each *.trace file below a folder, and checks its reads against the writes before them.
data Options {
  map: cli.File,     // the registers, one on a line: NAME ADDRESS WIDTH RESET READ_ONLY
  folder: cli.File,  // where the simulator writes its traces
  once: Bool,        // check what's there now, and exit
  resync: Bool,      // report a mismatch, and then go on from the value that was read
}

Options is cli.Cli { map as "MAP", folder as "FOLDER" }

fn run(options: Options) -> u8 {
  map = register_map.parse(io.read(options.map.path()))
  folder = options.folder.path()
  mode: Mode = if options.resync { :resync } else { :strict }
  if options.once {
    var checker = Checker.open(folder, map, mode)
    return checker.finish().conclude().exit_code
  }

  // A signal is the usual way to stop, so the exit code is still the verdict.
  (verdict, _) = sockets.until_signal([:int, :term, :hup], forever, () => {
    follow.run(folder, map, mode).conclude()
  })

  verdict.exit_code
}

fn main() -> u8 {
  options = cli.read<Options>("regcheck") catch e { return cli.report(e) }
  run(options) catch e {
    match e {
      register_map.InvalidMap(problem) => io.report(2, "regcheck: {options.map}: {problem}")
      io.Error(cause) => io.report(2, "regcheck: {cause}")
    }
  }
}
