// The tests in a folder.
import file_details
import io
import ./register_map { RegisterMap }
import ./report { Report }
import ./trace_file { TraceFile }

// A simulator leaves logs and waveforms beside its traces, and this program's log may be there too.
fn is_trace(name: Str) -> Bool { name.ends_with(".trace") }

// Checks the traces that are in the folder now.
pub fn check(folder: Path, map: RegisterMap) -> Report {
  var findings = Report.new()
  entries = io.walk(folder, enter: _ => true, on_failure: (name, e) => {
    findings.unchecked_file(name, "{e.reason}")
  })

  for entry in entries {
    if entry.stat.kind == :folder or not is_trace(entry.name) { continue }
    {
      var trace = TraceFile.new(entry.name, file_details.open_regular_file(entry.path))
      findings.test_started(entry.name)
      trace.finish(map, edit findings)
    } catch e {
      findings.unchecked_file(entry.name, "{e.reason}")
    }
  }

  findings
}
