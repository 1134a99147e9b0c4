// Accounts for the traces that moved before the checker could open them, and says which are lost.
//
// Changes are heard of late, so by the time that a name is tried, it may have no file or a later
// one. A trace is therefore *expected* at each name that it's heard to come to, and if it leaves
// that name unopened, it's expected wherever it's heard to go. It counts as lost in just four ways:
// - `lost_by_removal`: it's removed unopened.
// - `lost_if_replaced`: another trace is renamed over it while it's unopened.
// - `lost_by_mix_up`: the file that was opened for it turns out to be a later trace.
// - `lost_at_end`: when the checker stops, it's expected at a name where no trace is open, or it
//   was moved and never arrived.
//
// The one exception is a guess, which `name_if_lost` excuses.
import ./names { FileId, Names }

// How a trace is known to have come to a name.
//
// A listing shows a folder as it is now, while changes are heard of late. So a listed trace may be
// in a later folder than the one of that name that's next heard to move, and it's only a guess that
// it went along.
pub type Arrival = announced | listed | guessed(listed_as: Text)

pub data Unopened { name: Text, arrival: Arrival }

// The trace or the folder that was moved, and the unopened traces that went with it.
pub data Move { from: Text, traces: List<Unopened> }

data Rename { from: Text, to: Text }

pub type Losses {
  // A name stays here even once it's opened, since the file that was opened may be a later one.
  expected: Map<Text, Arrival> = Map(),
  in_transit: Map<Int, Move> = Map(),  // the moves that have begun and not ended, by move id
  last_rename: Rename? = none,  // of an unopened trace, to recognize a swap
  sought: Set<Text> = Set(),  // the file names of the guesses, until a trace is opened with one
  // The open traces that were given a new name on the watch's word, since it was gone too soon.
  assumed: Map<FileId, Text> = Map(),
}

pub fn Losses.new() -> Losses { Losses {} }

fn file_name(name: Str) -> Str { name.cut_last('/').1 else name }

pub fn Losses.expected_names(self) -> List<Text> { @expected.keys() }

pub fn Losses.expect_at(edit self, name: Str, take arrival: Arrival) {
  if @expected.get(name) is not some(:announced) { @expected[name] = arrival }
}

// The trace that had this name was opened, so there's nothing to account for.
pub fn Losses.stop_expecting(edit self, name: Str) { @expected.swap_remove(name) }

// Returns the unopened trace that has left this name, by itself or with its folder. That's none if
// its folder left and it wasn't expected there, since it was then only ever in a later folder.
pub fn Losses.note_departure(edit self, name: Str, with_folder: Bool) -> Unopened? {
  arrival = @expected.swap_remove(name)
  Unopened { name, arrival: if with_folder { try arrival } else { :announced } }
}

pub fn Losses.begin_move(edit self, move_id: Int, take move: Move) {
  if not move.traces.is_empty() { @in_transit[move_id] = move }
}

// Returns none if the move took no unopened trace.
pub fn Losses.end_move(edit self, move_id: Int) -> Move? { @in_transit.swap_remove(move_id) }

// A swap is announced as a rename and then its reverse, but it leaves a trace under both names.
pub fn Losses.note_rename(edit self, from: Str, to: Str) {
  if @last_rename == (Rename { from: to, to: from }) { @expect_at(from, :announced) }
  @last_rename = Rename { from, to }
}

// Returns where to look for a trace whose folder has been renamed.
pub fn Losses.follow_folder(edit self, trace: Unopened, from: Str, to: Str) -> Unopened {
  name = "{to}{trace.name.trim_prefix(from)}"
  if trace.arrival is not :listed { return Unopened { name, arrival: trace.arrival } }
  @sought.add(file_name(name))
  Unopened { name, arrival: :guessed(trace.name) }
}

pub fn Losses.note_opened(edit self, name: Str) { @sought.swap_remove(file_name(name)) }

pub fn Losses.assume_name(edit self, id: FileId, name: Str) { @assumed[id] = name }

pub fn Losses.drop_assumption(edit self, id: FileId) { @assumed.swap_remove(id) }

// Returns the name to report a trace under, which is one that it really had. A guess isn't lost if
// a trace of the same file name has been opened since, as that may be the very one.
fn Losses.name_if_lost(self, name: Str, arrival: Arrival) -> Text? {
  :guessed(listed_as) = arrival else return name
  if @sought.has(file_name(listed_as)) { listed_as } else { none }
}

// The watch also says that a folder was removed when it finds a later one in its place. So a trace
// that wasn't announced is still expected, for a later change or the end to account for.
pub fn Losses.lost_by_removal(edit self, removed: [Unopened]) -> List<Text> {
  var lost = List<Text>()
  for trace in removed {
    if trace.arrival is :announced {
      lost.push(trace.name)
    } else {
      @expect_at(trace.name, trace.arrival)
    }
  }

  lost
}

pub fn Losses.lost_if_replaced(self, name: Str) -> Text? {
  @name_if_lost(name, try @expected.get(name))
}

// An open file has been found under a new name. If it had an assumed name and this is its own
// arrival, it was opened too early, in place of the trace that really had that name.
pub fn Losses.lost_by_mix_up(edit self, id: FileId, arrival: Arrival) -> Text? {
  if arrival is :announced { @assumed.swap_remove(id) } else { none }
}

pub fn Losses.lost_at_end(self, open: Names) -> List<Text> {
  never_opened = @expected.filter_map((name, arrival) => {
    if open.files.has(name) { none } else { @name_if_lost(name, arrival) }
  })

  never_arrived = @in_transit.values().flat_map(move => move.traces)
  never_opened + never_arrived.filter_map(trace => @name_if_lost(trace.name, trace.arrival))
}
