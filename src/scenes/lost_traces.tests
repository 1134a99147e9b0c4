// Traces that are moved or removed before the checker can open them.
import server/scenarios { write_file }
import ../main { mismatches, pause, start_following, stop, with_device }
import ../trace_folder { append, make_folder, move_out, remove, rename, save, swap_names }

type Loss = removed_and_recreated | moved_out_and_recreated | saved_over | moved_out_with_folder

test "a trace that's gone before it can be opened keeps the run from passing" with scenarios {
  with_device(() => {
    write_file("traces/run/first.trace", "R 0 a5\n")
    process = start_following()
    process.signal(:stop)
    append("run/a.trace", "R 0 0\n")
    loss = each(Loss.all)
    match loss {
      :removed_and_recreated => remove("run/a.trace")
      :moved_out_and_recreated => move_out("run/a.trace", "a.old")
      :saved_over => save("run/a.trace", "")
      :moved_out_with_folder => move_out("run", "archive")
    }

    if loss is not :moved_out_with_folder { append("run/a.trace", "R 0 a5\n") }
    process.signal(:cont)
    pause()
    expect stop(process, 3).ends_with("mismatches=0 unchecked=1")
    expect process.stderr().contains(`not checked file="run/a.trace"`)
  })
}

test "a trace that swaps names and is replaced, before it's opened, keeps the run from passing"
    with scenarios {
  with_device(() => {
    append("b.trace", "R 0 a5\n")
    process = start_following()
    process.signal(:stop)
    append("a.trace", "R 0 0\n")
    swap_names("a.trace", "b.trace")
    save("b.trace", "R 0 a5\n")
    if each(false, true) { rename("b.trace", "c.trace") }

    process.signal(:cont)
    expect stop(process, 3) == "warn: incomplete tests=2 mismatches=0 unchecked=1"
    expect process.stderr().contains(`not checked file="b.trace"`)
  })
}

test "a trace whose folder is renamed before it can be opened is checked there" with scenarios {
  with_device(() => {
    write_file("traces/running/first.trace", "R 0 a5\n")
    process = start_following()
    process.signal(:stop)
    append("running/a.trace", "R 0 0\n")
    rename("running", "done")
    process.signal(:cont)
    expect mismatches(process) == ["done/a.trace:1"]
    expect stop(process, 1) == "error: failed tests=2 mismatches=1 unchecked=0"
  })
}

test "a folder that's filed away, and whose name is used again, gives no trace that never existed"
    with scenarios {
  rounds = each(1, 20)
  with_device(() => {
    process = start_following()
    process.signal(:stop)
    for round in 0..=rounds {
      make_folder("cur")
      append("cur/{round}.trace", "R 0 a5\n")
      if round < rounds { rename("cur", "done{round}") }
    }

    process.signal(:cont)
    expect stop(process, 0) == "info: passed tests={rounds + 1} mismatches=0 unchecked=0"
  })
}

test "a trace that's renamed and then moved to a new folder is known there if it was open"
    with scenarios {
  was_open = each(false, true)
  with_device(() => {
    if was_open { append("a.trace", "R 0 a5\n") }
    process = start_following()
    process.signal(:stop)
    append("a.trace", "R 0 a5\n")
    rename("a.trace", "b.trace")
    make_folder("n")
    rename("b.trace", "n/b.trace")
    process.signal(:cont)
    if was_open {
      expect stop(process, 0) == "info: passed tests=1 mismatches=0 unchecked=0"
    } else {
      expect stop(process, 3) == "warn: incomplete tests=1 mismatches=0 unchecked=1"
    }
  })
}

// The watch gives the very same changes for both.
test "a new trace that's renamed just after its folder can't be told from one that's lost"
    with scenarios {
  with_device(() => {
    make_folder("p")
    process = start_following()
    process.signal(:stop)
    append("p/a.trace", "R 0 a5\n")
    rename("p", "q")
    if each(false, true) {
      remove("q/a.trace")
      append("q/b.trace", "R 0 a5\n")
    } else {
      rename("q/a.trace", "q/b.trace")
    }

    process.signal(:cont)
    expect stop(process, 3) == "warn: incomplete tests=1 mismatches=0 unchecked=1"
    expect process.stderr().contains(`not checked file="q/a.trace"`)
  })
}
