import system { FakeDisk }

with Fs, Disk, FileInfo, FileControl = FakeDisk.new()

fn save_slowly() {
  with_draft(io.Folder.open_or_create("out"), "file", :writable, (pending, draft) => {
    while_syncing([draft], () => {
      var end = draft
      for piece in ["a", "b", "c"] {
        end.add(piece)
        _ = tasks.sleep(3 * sync_pause)
      }
    })

    pending.commit()
  })
}

test "a draft is synced while it's being written" {
  save_slowly()
  expect io.read_text("out/file") == "abc"
  expect Disk.sync_yielding.calls.size > 6
}

test "if a sync fails while a draft is being written, the old file stays" {
  save_slowly()
  io.save("out/file", "old")
  expect with_draft(io.Folder.open_or_create("out"), "file", :writable, (pending, draft) => {
    Disk.sync_yielding.answer_next(:failed(:full))
    while_syncing([draft], () => { _ = tasks.sleep(3 * sync_pause) })
    pending.commit()
  }) fails io.Error { reason: :full, .. }

  expect io.read_text("out/file") == "old" and io.list_names("out") == ["file"]
}
