// A simulator that goes on while the checker finishes. It writes before each look at a file's size.
import io
import system { At, FileAccess, FileOwner, Lock, OpenFile, OpenMode, Overwrite }

pub data Write { text: Text, is_restart: Bool = false }

pub type Writer {
  file: io.File,
  writes: List<Write>,
  is_endless: Bool,  // whether it begins its writes again after the last
  looks: Int = 0,
  pub readonly sizes: List<Int> = [],  // at each look
}

pub fn Writer.new(path: Path, take writes: List<Write>, is_endless: Bool) -> Writer {
  Writer { file: io.open_to_write(path), writes, is_endless }
}

pub Writer is Disk {
  fn size(edit self, f: OpenFile) -> Disk.size {
    if @looks > 200 { panic("the checker keeps chasing the writer") }
    if @looks < @writes.size or (@is_endless and @writes.size > 0) {
      write = @writes[@looks % @writes.size]
      {
        if write.is_restart { @file.resize(0) }
        @file.add(write.text)
      } catch e {
        panic("{e}")
      }
    }

    @looks += 1
    answer = Disk.size(f)
    if answer is :ok(size) { @sizes.push(size) }
    answer
  }

  forward open, open_like, open_to_change, open_above, save_target, draft, draft_in_turn, draft_like
  forward create_to_replace, publish, copy_range, read_at, read_at_yielding, write_at, sync
  forward sync_yielding, resize, reserve, truncate_and_reopen, stat_file, lock, is_locked
  forward sync_parent, unlink, keep_open, free_space, close, real_path
}
