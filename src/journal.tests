import system { FakeDisk }

with Fs, Disk, FileInfo, FileControl = FakeDisk.new()

fn store() -> io.Folder { io.Folder.open_to_edit("store") }

// Saves a file, and returns a change that overwrites some of it and adds to it.
fn prepare() -> Change {
  io.make_folders("store")
  io.save("store/current", "aabb")
  Change { old_size: 4, writes: Map.of_pairs([(Size(0), copy "AA".bytes), (4, copy "CC".bytes)]) }
}

fn recover() -> Text {
  if pending(store()) is some(change) { commit(store(), change) }
  io.read_text("store/current")
}

test "a commit writes in place and leaves no journal" {
  change = prepare()
  commit(store(), change)
  expect io.read_text("store/current") == "AAbbCC" and pending(store()) is none
}

test "a power cut at any step leaves the whole change or none of it" {
  change = prepare()
  Disk.power_loss_after = each(0..16)
  var is_acknowledged = true
  commit(store(), change) catch _ { is_acknowledged = false }
  Disk.restart(each(0..10))
  contents = recover()
  expect contents == "AAbbCC" or (contents == "aabb" and not is_acknowledged)
}

test "a change that couldn't be applied is finished later" {
  change = prepare()
  Fs.denied = ["store/current"]
  expect commit(store(), change) fails NotApplied { .. }
  Fs.denied = []
  expect recover() == "AAbbCC"
}

test "a damaged journal is reported" {
  var saved = files.with_checksum(bytes.encode(prepare()))
  saved[saved.size - 1] ^= 1
  io.save("store/journal", saved)
  expect pending(store()) fails Damaged { .. }
}

test "a journal that has been read outlasts a power cut, even if its writer never synced its name" {
  change = prepare()
  file = io.create_new("store/journal", replacing: none)
  file.add(files.with_checksum(bytes.encode(change)))
  file.sync()
  expect pending(store()) == change
  Disk.restart(0)
  expect pending(store()) == change
}

test "a journal that can't be read isn't taken for none" {
  io.make_folders("store/journal")
  expect pending(store()) fails io.Error { reason: :is_folder, .. }
}
