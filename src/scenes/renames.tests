// Open traces that are renamed, hard-linked or removed.
import server/scenarios { main_host, write_file }
import ../main { mismatches, pause, start_following, stop, with_device }
import ../trace_folder { append, hard_link, make_folder, move_out, remove, rename, swap_names }

test "a renamed trace keeps its shadow, and nothing in it is reported again" with scenarios {
  with_device(() => {
    write_file("traces/running/a.trace", "W 0 1 f\nR 0 0\n")
    process = start_following()
    rename("running/a.trace", "running/b.trace")
    scenarios.wait(each(0s, 1m))
    rename("running", "done")
    scenarios.wait(1m)
    append("done/b.trace", "R 0 1\nR 0 a5\n")
    expect mismatches(process) == ["running/a.trace:2", "done/b.trace:4"]
    expect stop(process, 1) == "error: failed tests=1 mismatches=2 unchecked=0"
  })
}

test "two traces that swap names keep their shadows, and nothing is reported again" with scenarios {
  with_device(() => {
    append("a.trace", "W 0 1 f\nR 0 0\n")
    append("b.trace", "W 0 2 f\n")
    process = start_following()
    swap_names("a.trace", "b.trace")
    scenarios.wait(1m)
    append("a.trace", "R 0 2\n")
    append("b.trace", "R 0 1\n")
    expect mismatches(process) == ["a.trace:2"]
    expect stop(process, 1) == "error: failed tests=2 mismatches=1 unchecked=0"
  })
}

test "a trace with two names is one test, reported under the oldest that it still has"
    with scenarios {
  (removed, kept) = each(("latest.trace", "a.trace"), ("a.trace", "latest.trace"))
  with_device(() => {
    append("a.trace", "W 0 1 f\n")
    process = start_following()
    hard_link("latest.trace", to: "a.trace")
    append("latest.trace", "R 0 0\n")
    expect mismatches(process) == ["a.trace:2"]

    remove(removed)
    scenarios.wait(each(0s, 1m))
    append(kept, "R 0 1\nR 0 0\n")
    expect mismatches(process) == ["a.trace:2", "{kept}:4"]
    expect stop(process, 1) == "error: failed tests=1 mismatches=2 unchecked=0"
  })
}

test "a removed trace is checked to its end, and then closed" with scenarios {
  with_device(() => {
    process = start_following()
    open_before = main_host().edit_disk((edit disk) => disk.open_count())
    append("a.trace", "W 0 1 f\n")
    pause()
    main_host().edit_disk((edit disk) => disk.files["traces/a.trace"].extend("R 0 0\n"))
    remove("a.trace")
    scenarios.wait(3s)
    expect mismatches(process) == ["a.trace:2"]
    expect main_host().edit_disk((edit disk) => disk.open_count()) == open_before
    _ = stop(process, 1)
  })
}

test "an open trace that's renamed and then moved out is checked to its end" with scenarios {
  with_device(() => {
    append("a.trace", "R 0 a5\n")
    process = start_following()
    process.signal(:stop)
    rename("a.trace", "b.trace")
    make_folder("n")
    append("b.trace", "R 0 0\n")
    move_out("b.trace", "b.old")
    append("n/b.trace", "R 0 a5\n")
    process.signal(:cont)
    expect stop(process, 1) == "error: failed tests=2 mismatches=1 unchecked=0"
  })
}
