// A simulator for scenes/simulated.tests. It changes two traces a step at a time, and keeps its own
// account of what's wrong in them, which shares no code with the checker.
import server/scenarios
import ./log_lines { WrongRead }
import ./trace_folder { append, hard_link, make_folder, remove, rename, rewrite, save, swap_names }

pub type Slot = Int where 0 <= it <= 1
pub type Value = Int where 0 <= it <= 2

pub type Step =
  | write(Slot, Value, is_cut: Bool)  // A line that's cut is finished before the trace's next one.
  | read(Slot, Value, is_cut: Bool)
  | lengthen(Slot)  // past the size that the checker compares whole at each write
  | truncate(Slot)
  | regrow(Slot, Value)  // The same lines after another first write, and then a read of that value.
  | replace(Slot)
  | remove(Slot)  // The slot's next step makes a new trace.
  | rename(Slot)
  | swap(Slot)  // names with the other trace
  | move_to_new_folder(Slot)
  | rename_folder(Slot)
  | link_and_remove(Slot, keeps_link: Bool)
  | wait(is_long: Bool)

pub type Steps = List<Step> where it.size <= 30

// `tag` makes each line's text differ from any other's, so no two runs are the very same.
type Line = write(Value, tag: Int) | read(Value, tag: Int) | long_comment

fn Line.printed(self) -> Text {
  match self {
    :write(value, tag) => "W 0 0{value} f #{tag.zero_pad(3)}\n"
    :read(value, tag) => "R 0 0{value}   #{tag.zero_pad(3)}\n"
    :long_comment => "#{".".repeat(270_000)}\n"
  }
}

const cut_at = 5  // This leaves "R 0 0", which would be an access by itself.

data Trace {
  folder: Text = "",  // with its slash
  base: Text,
  exists: Bool = false,
  lines: List<Line> = [],
  cut_line: Line? = none,
  wrong: List<WrongRead> = [],  // in this run
}

fn Trace.name(self) -> Text { @folder + @base }

fn Trace.is_empty(self) -> Bool {
  @exists and @cut_line is none and @lines.all(line => line is :long_comment)
}

pub type Simulation {
  is_resynced: Bool,  // whether the checker is run with --resync
  traces: List<Trace> = [Trace { base: "a.trace" }, Trace { base: "b.trace" }],
  steps_done: Int = 0,
  pub readonly runs: Int = 0,
  pub readonly wrong: List<WrongRead> = [],
  wrong_in_removed: List<WrongRead> = [],
  cut_in_removed: Int = 0,
  empty_removed: Int = 0,
}

pub fn Simulation.new(is_resynced: Bool) -> Simulation {
  var simulation = Simulation { is_resynced }
  for slot in 0..2 { simulation.create(slot) }
  simulation
}

// The wrong reads that no restart in place has wiped out.
pub fn Simulation.lasting_wrong(self) -> List<WrongRead> {
  @wrong_in_removed + @traces.flat_map(trace => trace.wrong)
}

pub fn Simulation.unfinished_lines(self) -> Int {
  @cut_in_removed + @traces.count(trace => trace.cut_line is not none)
}

// The files whose last run has no access.
pub fn Simulation.empty_traces(self) -> Int {
  @empty_removed + @traces.count(trace => trace.is_empty())
}

fn Simulation.create(edit self, slot: Slot) {
  if @traces[slot].exists { return }
  append(@traces[slot].name(), "")
  @traces[slot].exists = true
  @runs += 1
}

fn Simulation.account_for(edit self, slot: Slot, line: Line) {
  edit trace = @traces[slot]
  var held = 0xa5
  for earlier in trace.lines {
    if earlier is :write(value, _) { held = value }
    if @is_resynced and earlier is :read(value, _) { held = value }
  }

  trace.lines.push(line)
  if line is :read(actual, _) and actual != held {
    read = WrongRead { file: trace.name(), line: trace.lines.size, expected: held, actual }
    trace.wrong.push(read)
    @wrong.push(read)
  }
}

fn Simulation.add_line(edit self, slot: Slot, line: Line, is_cut: Bool) {
  var text = ""
  if @traces[slot].cut_line.take() is some(earlier) {
    text += earlier.printed()[cut_at..]
    @account_for(slot, earlier)
  }

  if is_cut { @traces[slot].cut_line = line } else { @account_for(slot, line) }
  append(
    @traces[slot].name(),
    if is_cut { text + line.printed()[..cut_at] } else { text + line.printed() },
  )
}

fn Simulation.end_run(edit self, slot: Slot) {
  edit trace = @traces[slot]
  trace = Trace { ..trace, lines: [], cut_line: none, wrong: [] }
}

fn Simulation.restart(edit self, slot: Slot, lines: [Line]) {
  edit trace = @traces[slot]
  text = lines.map(line => line.printed()).join("")
  is_continued = trace.lines.is_empty()
    and (trace.cut_line is none
      or text.starts_with((trace.cut_line else panic("it's cut")).printed()[..cut_at]))
  if not is_continued { @runs += 1 }
  rewrite(trace.name(), text)
  @end_run(slot)
  for line in lines { @account_for(slot, line) }
}

fn Simulation.lose_file(edit self, slot: Slot) {
  @wrong_in_removed += @traces[slot].wrong
  @cut_in_removed += Int(@traces[slot].cut_line is not none)
  @empty_removed += Int(@traces[slot].is_empty())
  @end_run(slot)
}

fn Simulation.move(edit self, slot: Slot, folder: Str, base: Str) {
  edit trace = @traces[slot]
  rename(trace.name(), folder + base)
  trace = Trace { ..trace, folder, base }
}

pub fn Simulation.run(edit self, step: Step) {
  @steps_done += 1
  tag = @steps_done
  slot = match step {
    :wait(is_long) => return scenarios.wait(if is_long { 3s } else { 900ms })
    :write(which, _, _) | :read(which, _, _) | :regrow(which, _) | :link_and_remove(which, _) =>
      which
    :lengthen(which) | :truncate(which) | :replace(which) | :remove(which) => which
    :rename(which) | :swap(which) | :move_to_new_folder(which) | :rename_folder(which) => which
  }

  if not @traces[slot].exists { return @create(slot) }
  before = copy @traces[slot]
  match step {
    :write(_, value, is_cut) => @add_line(slot, :write(value, tag), is_cut)
    :read(_, value, is_cut) => @add_line(slot, :read(value, tag), is_cut)
    :lengthen(_) => if not before.lines.has(:long_comment) { @add_line(slot, :long_comment, false) }
    :truncate(_) => @restart(slot, [])
    :regrow(_, value) => {
      kept = if before.lines.first() is some(:write(_, _) | :read(_, _)) { 1 } else { 0 }
      @restart(slot, [Line.write(value, tag)] + before.lines[kept..] + [Line.read(value, tag)])
    }
    :replace(_) => {
      save(before.name(), "")
      @lose_file(slot)
      @runs += 1
    }
    :remove(_) => {
      remove(before.name())
      @lose_file(slot)
      @traces[slot].exists = false
    }
    :rename(_) => @move(slot, before.folder, "{tag}.trace")
    :swap(_) => if @traces[1 - slot].exists {
      other = copy @traces[1 - slot]
      swap_names(before.name(), other.name())
      @traces[slot] = Trace { ..before, folder: other.folder, base: other.base }
      @traces[1 - slot] = Trace { ..other, folder: before.folder, base: before.base }
    }
    :move_to_new_folder(_) => {
      make_folder("folder{tag}")
      @move(slot, "folder{tag}/", before.base)
    }
    :rename_folder(_) => if before.folder.strip_suffix("/") is some(folder) {
      rename(folder, "folder{tag}")
      @traces[slot].folder = "folder{tag}/"
    }
    :link_and_remove(_, keeps_link) => {
      link = "{before.folder}{tag}.trace"
      hard_link(link, to: before.name())
      scenarios.wait(50ms)
      remove(if keeps_link { before.name() } else { link })
      if keeps_link { @traces[slot].base = "{tag}.trace" }
    }
    :wait(_) => {}
  }
}
