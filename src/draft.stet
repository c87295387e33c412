// A file that's written from start to end under a temporary name, and then takes its own.
//
// It does without a `file_changes.Writer`, which would copy every byte once more, and can't be
// synced while it's being added to.
import file_changes { PendingFile, SaveOptions }
import io
import system { FileId, FsError, Overwrite }
import tasks

pub data Draft { file: FileId, name: Text, size: Size = 0 }

// `write` has to commit the file, or it's dropped.
pub fn with_draft<T: Owned, E>(
  folder: io.Folder,
  name: Str,
  overwrite: Overwrite,
  write: fn(PendingFile, Draft) -> T fails E | io.Error,
) -> T {
  file_changes.with_uncommitted_file_in(
    folder,
    name,
    SaveOptions { mode: 0o666, overwrite },
    pending => {
      write(pending, Draft { file: pending.file, name: folder.name_of(name) })
    },
  )
}

pub fn Draft.add(edit self, bytes: [u8]) {
  if bytes.is_empty() { return }
  if Disk.write_at(@file, @size, bytes) is :failed(reason) { fail @error(reason) }
  @size += bytes.size
}

// Makes what's been added so far durable. Other tasks can run meanwhile, and add more.
pub fn Draft.sync(self) {
  match Disk.sync_yielding(@file, false) {
    :done => {}
    :failed(reason) => fail @error(reason)
    :canceled => fail @error(:canceled)
    :timed_out | :malformed => fail @error(:other)
  }
}

fn Draft.error(self, reason: FsError) -> io.Error { io.Error { path: @name, reason } }

// Runs `write`, and meanwhile keeps the disk busy with what it adds to the drafts. Otherwise the
// disk would only start at the last sync, and take about as long again as the writing did.
pub fn while_syncing<T: Owned, E>(drafts: [Draft], write: fn() -> T fails E | io.Error) -> T {
  with Writing = Flag {} {
    (written, _) = tasks.all(
      () => {
        value = write()
        Writing.finish()
        value
      },
      () => while not finished.wait_until(sync_pause, () => Writing.is_finished())
          and not tasks.is_canceled() {
        for draft in drafts { draft.sync() }
      },
    )

    written
  }
}

const sync_pause = 2ms
const finished = tasks.Notify.new()

shared port Writing = Flag { finish, is_finished }
type Flag { is_raised: Bool = false }

fn Flag.is_finished(self) -> Bool { @is_raised }

fn Flag.finish(edit self) {
  @is_raised = true
  finished.wake_all()
}
