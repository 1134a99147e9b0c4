// Following a folder as lines land in it, until a signal comes or the folder is lost.
import io
import tasks
import server/scenarios { main_host, start_command, write_file }
import ../main { mismatches, pause, start_following, stop, with_device }
import ../trace_folder { append, link, remove, remove_folder, rename, save, simulator }

test "a mismatch is reported as it lands, and only once" with scenarios {
  with_device(() => {
    append("early.trace", "R 0 0\nW 0 1 f\n")
    process = start_following()
    expect mismatches(process) == ["early.trace:1"]

    append("late.trace", "R 0 a5\nR 0 1\n")
    expect mismatches(process) == ["early.trace:1", "late.trace:2"]

    append("early.trace", "R 0 1\nR 0 a5\n")
    expect mismatches(process) == ["early.trace:1", "late.trace:2", "early.trace:4"]
    expect stop(process, 1) == "error: failed tests=2 mismatches=3 unchecked=0"
  })
}

test "half a line isn't judged until the rest lands" with scenarios {
  with_device(() => {
    process = start_following()
    append("a.trace", "R 0 a")
    scenarios.wait(1m)
    append("a.trace", "5\n")
    expect stop(process, 0) == "info: passed tests=1 mismatches=0 unchecked=0"
  })
}

test "a trace in a new subfolder is followed" with scenarios {
  with_device(() => {
    process = start_following()
    write_file("traces/dma/seed1/a.trace", "R 0 0\n")
    expect mismatches(process) == ["dma/seed1/a.trace:1"]
    _ = stop(process, 1)
  })
}

test "tests that write the same register at the same time don't disturb each other" with scenarios {
  with_device(() => {
    process = start_following()
    _ = tasks.map([1, 2, 3], number => {
      for round in 0..5 {
        append("{number}.trace", "W 0 {number}{round} f\nR 0 {number}")
        _ = tasks.sleep(1ms * number)
        append("{number}.trace", "{round}\n")
      }
    })

    expect stop(process, 0) == "info: passed tests=3 mismatches=0 unchecked=0"
  })
}

test "a RESET in one test disturbs no other" with scenarios {
  with_device(() => {
    append("a.trace", "W 0 1 f\n")
    append("b.trace", "W 0 2 f\n")
    process = start_following()
    append("a.trace", "RES")
    pause()
    append("a.trace", "ET\nR 0 a5\n")
    pause()
    append("b.trace", "R 0 2\n")
    expect stop(process, 0) == "info: passed tests=2 mismatches=0 unchecked=0"
  })
}

test "a line whose change was never reported is checked before it exits" with scenarios {
  with_device(() => {
    process = start_following()
    main_host().edit_disk((edit disk) => { disk.files["traces/a.trace"] = copy "R 0 0\n".bytes })
    expect mismatches(process).is_empty()
    process.signal(each(:int, :term, :hup))
    expect process.wait_for_exit(1s) == 1
    expect mismatches(process) == ["a.trace:1"]
  })
}

test "a watch that's slow to answer at the signal isn't taken to have no changes" with scenarios {
  with_device(() => {
    append("a.trace", "R 0 a5\n")
    process = start_following()
    process.signal(:stop)
    scenarios.wait(each(0s, 900ms, 2s))
    process.signal(:cont)
    pause()
    process.signal(:stop)
    save("a.trace", "R 0 0\n")
    remove("a.trace")
    process.signal(:cont)
    expect stop(process, 3) == "warn: incomplete tests=1 mismatches=0 unchecked=1"
  })
}

test "it stops, without passing, if the folder is removed" with scenarios {
  with_device(() => {
    append("a.trace", "R 0 a5\n")
    process = start_following()
    simulator(() => io.remove_tree("traces"))
    expect process.wait_for_exit(5s) == 3
    expect process.stderr().contains(`not checked file="." reason="no such file or folder"`)
  })
}

test "it doesn't pass by reading another folder that its link has been pointed at" with scenarios {
  with_device(() => {
    write_file("traces/run1/first.trace", "R 0 a5\n")
    write_file("traces/run2/a.trace", "R 0 a5\n")
    link("latest", "run1")
    process = start_command("device.map traces/latest")
    pause()
    remove("latest")
    link("latest", "run2")
    append("run1/a.trace", "R 0 0\n")
    pause()
    expect stop(process, 3).ends_with("mismatches=0 unchecked=1")
    expect process.stderr().contains(`not checked file="."`)
  })
}

type Departure = removed | moved | parent_moved | link_removed

test "however its path stops leading to the folder, it finishes the open traces and says so"
    with scenarios {
  (departure, is_replaced, is_stopped) = (each(Departure.all), each(false, true), each(false, true))
  with_device(() => {
    write_file("traces/all/run1/a.trace", "R 0 a5\n")
    link("latest", "all/run1")
    folder = if departure is :link_removed { "traces/latest" } else { "traces/all/run1" }
    process = start_command("device.map {folder}")
    pause()
    process.signal(:stop)
    append("all/run1/a.trace", "R 0 0\n")
    match departure {
      :removed => remove_folder("all/run1")
      :moved => rename("all/run1", "all/old")
      :parent_moved => rename("all", "old")
      :link_removed => remove("latest")
    }

    if is_replaced { write_file("{folder}/b.trace", "R 0 a5\n") }
    process.signal(:cont)
    if is_stopped { process.signal(:term) }
    expect process.wait_for_exit(2s) == 1
    expect process.stderr().contains(`not checked file="."`)
    expect process.stderr().ends_with("failed tests=1 mismatches=1 unchecked=1\n")
  })
}
