// Symbolic links in the folder.
import file_details
import server/scenarios { write_file }
import ../main { check_once, pause, start_following, stop, with_device }
import ../trace_folder { append, link, simulator }

const leads_out = `reason="it's a link that leads out of the folder"`

test "a link that leads out keeps the run from passing, whatever it leads to" with scenarios {
  name = each("run2", "run2.trace")
  target: Path = each(
    "../elsewhere",
    "../elsewhere/b.trace",
    "../device.map",
    "../nowhere",
    "../private/run2",
    "..",
    "/",
    "run1/../../elsewhere",
  )
  with_device(() => {
    write_file("traces/run1/a.trace", "R 0 a5\n")
    write_file("elsewhere/b.trace", "R 0 0\n")
    simulator(() => file_details.make_folder("private", 0))
    process = start_following()
    link(name, target)
    pause()
    warning = "warn: not checked file=\"{name}\" {leads_out}"
    expect process.stderr().contains(warning)
    expect stop(process, 3) == "warn: incomplete tests=1 mismatches=0 unchecked=1"

    result = check_once()
    expect result.exit_code == 3 and result.stderr.contains(warning)
  })
}

test "a link that comes to lead out by way of another is reported at the end" with scenarios {
  with_device(() => {
    append("a.trace", "R 0 a5\n")
    link("latest", "run2/dma")
    process = start_following()
    link("run2", "../elsewhere")
    expect stop(process, 3) == "warn: incomplete tests=1 mismatches=0 unchecked=2"
    expect process.stderr().contains(`file="latest" ` + leads_out)
  })
}

test "a subfolder or a link that can't be looked into keeps the run from passing" with scenarios {
  with_device(() => {
    append("a.trace", "R 0 a5\n")
    process = start_following()
    simulator(() => file_details.make_folder("traces/private", 0))
    link("run2", "private/run2")
    link("loop", "loop")
    pause()
    warnings = [
      `warn: not checked file="private" reason="access is denied"`,
      `warn: not checked file="run2" reason="access is denied"`,
      `warn: not checked file="loop" reason="the path or the operation is invalid"`,
    ]
    expect warnings.all(warning => process.stderr().contains(warning))
    expect stop(process, 3) == "warn: incomplete tests=1 mismatches=0 unchecked=3"

    result = check_once()
    expect result.exit_code == 3 and warnings.all(warning => result.stderr.contains(warning))
  })
}

test "a link that leads to somewhere in the folder is left alone" with scenarios {
  with_device(() => {
    write_file("traces/run1/a.trace", "R 0 a5\n")
    link("latest", "run1")
    link("top", ".")
    link("run1/log", "../sim.log")
    link("again", "../traces/latest/log")
    link("broken", "nowhere")
    link("below_a_file", "sim.log/nowhere")
    expect stop(start_following(), 0) == "info: passed tests=1 mismatches=0 unchecked=0"
  })
}
