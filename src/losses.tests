const file = FileId { device: 1, inode: 7 }

// Has the folder `from` take its unopened a.trace to `to`, where that isn't found either.
fn Losses.move_folder(edit self, from: Str, to: Str) {
  trace = @note_departure("{from}/a.trace", with_folder: true) else panic("it's expected")
  moved = @follow_folder(trace, from, to)
  @expect_at(moved.name, moved.arrival)
}

test "a trace that's removed is lost at once if it was announced, and otherwise at the end" {
  var losses = Losses.new()
  removed = [
    Unopened { name: "cur/a.trace", arrival: :announced },
    Unopened { name: "cur/b.trace", arrival: :listed },
  ]
  expect losses.lost_by_removal(removed) == ["cur/a.trace"]
  expect losses.lost_at_end(Names.new()) == ["cur/b.trace"]
}

test "a trace that's moved is lost unless the move ends" {
  var losses = Losses.new()
  trace = losses.note_departure("a.trace", with_folder: false) else panic("it left by itself")
  losses.begin_move(1, Move { from: "a.trace", traces: [trace] })
  expect losses.lost_at_end(Names.new()) == ["a.trace"]
  _ = losses.end_move(1)
  expect losses.lost_at_end(Names.new()).is_empty()
}

test "an assumed name is lost only when its file's own arrival is announced" {
  var losses = Losses.new()
  losses.assume_name(file, "a.trace")
  expect losses.lost_by_mix_up(file, :listed) is none
  expect losses.lost_by_mix_up(file, :announced) == "a.trace"
}

test "a guess is lost under the name that it was listed by, unless its file name turns up" {
  var losses = Losses.new()
  losses.expect_at("cur/a.trace", :listed)
  losses.move_folder("cur", "done")
  losses.note_opened("other/b.trace")
  expect losses.lost_if_replaced("done/a.trace") == "cur/a.trace"
  expect losses.lost_at_end(Names.new()) == ["cur/a.trace"]

  losses.note_opened("other/a.trace")
  expect losses.lost_if_replaced("done/a.trace") is none
  expect losses.lost_at_end(Names.new()).is_empty()
}

test "a trace that was announced has no such excuse" {
  var losses = Losses.new()
  losses.expect_at("cur/a.trace", :announced)
  losses.move_folder("cur", "done")
  losses.note_opened("other/a.trace")
  expect losses.lost_at_end(Names.new()) == ["done/a.trace"]
}
