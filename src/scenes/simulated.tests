// The whole program against a model, with a simulator whose steps are generated.
import server/scenarios
import ../log_lines { WrongRead, no_access, wrong_reads_in }
import ../main { pause, start_following, stop, with_device }
import ../simulation { Simulation, Steps }

// A checker that's behind may know a trace by an earlier or a later name.
fn WrongRead.is_like(self, other: WrongRead) -> Bool {
  WrongRead { ..self, file: other.file } == other
}

test "whatever the simulator does, just the wrong reads are reported" (
  steps: Steps,
  is_resynced: Bool,
) with scenarios {
  set_time_limit(120s)
  with_device(() => {
    var simulation = Simulation.new(is_resynced)
    process = start_following(if is_resynced { "--resync" } else { "" })
    for step in steps {
      simulation.run(step)

      // A restart that leads to no fault may be noticed only by the audit after the close.
      if step is :regrow(_, _) { scenarios.wait(2s) } else { pause() }
      expect wrong_reads_in(process.stderr()) == simulation.wrong
    }

    wrong = simulation.wrong.size
    unchecked = simulation.unfinished_lines() + simulation.empty_traces()
    exit_code = if wrong > 0 { 1 } else if unchecked > 0 { 3 } else { 0 }
    expect stop(process, exit_code)
      .ends_with("tests={simulation.runs} mismatches={wrong} unchecked={unchecked}")
    expect process.stderr().count(no_access) == simulation.empty_traces()
  })
}

test "however far behind it falls, it reports no right read and hides no wrong one" (
  steps: Steps,
  is_resynced: Bool,
) with scenarios {
  set_time_limit(120s)
  with_device(() => {
    var simulation = Simulation.new(is_resynced)
    process = start_following(if is_resynced { "--resync" } else { "" })
    process.signal(:stop)
    for step in steps {
      simulation.run(step)

      // It also has to run after a folder is made or renamed. Until it does, the watch tells
      // nothing of a trace that comes and goes there.
      if step is :wait(_) | :move_to_new_folder(_) | :rename_folder(_) {
        process.signal(:cont)
        pause()
        process.signal(:stop)
      }
    }

    process.signal(:cont)
    process.signal(:term)
    exit_code = process.wait_for_exit(1s)
    logged = wrong_reads_in(process.stderr())
    for read in logged {
      expect logged.count(other => other.is_like(read))
        <= simulation.wrong.count(other => other.is_like(read))
    }

    is_complete = process.stderr().ends_with("unchecked=0\n")
    expect exit_code == if logged.size > 0 { 1 } else if is_complete { 0 } else { 3 }
    if exit_code == 0 { expect simulation.empty_traces() == 0 }

    // An empty trace is no excuse for missing a wrong read in another.
    if process.stderr().ends_with("unchecked={process.stderr().count(no_access)}\n") {
      lasting = simulation.lasting_wrong()
      for read in lasting {
        expect logged.count(other => other.is_like(read))
          >= lasting.count(other => other.is_like(read))
      }
    }
  })
}
