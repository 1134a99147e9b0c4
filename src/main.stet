// regcheck MAP FOLDER
//
// Checks the register traces in FOLDER against a shadow of the registers that MAP describes.
import cli
import io
import ./checker
import ./register_map

// Checks the reads in each *.trace file below a folder against the writes before them.
data Options {
  map: cli.File,     // the registers, one on a line: NAME ADDRESS WIDTH RESET READ_ONLY
  folder: cli.File,  // where the simulator writes its traces
}

Options is cli.Cli { map as "MAP", folder as "FOLDER" }

fn run(options: Options) -> u8 {
  map = register_map.parse(io.read(options.map.path()))
  checker.check(options.folder.path(), map).conclude().exit_code
}

fn main() -> u8 {
  options = cli.read<Options>("regcheck") catch e { return cli.report(e) }
  run(options) catch e {
    match e {
      register_map.InvalidMap(problem) => io.report(2, "regcheck: {options.map}: {problem}")
      io.Error(cause) => io.report(2, "regcheck: {cause}")
    }
  }
}
