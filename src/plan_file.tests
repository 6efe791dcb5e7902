import sim
import system { FakeDisk }
import ./fixtures { sample_file }

fn disk_with_sample() -> FakeDisk {
  var disk = FakeDisk.new()
  disk.files["plan.json"] = copy sample_file.bytes
  disk
}

with Fs, Disk, FileInfo, FileControl = disk_with_sample()

test "whatever fails, the file holds the old plan or the new one, and a save that's reported lasts" {
  var (file, app) = open("plan.json")
  app.next_seed()
  request = SaveRequest { overwrites: each(false, true) }
  simulate(() => {
    file.save(edit app, request)
    Disk.restart(Sim.below(9))
  })

  new_contents = Saved(app.plan).to_json()
  contents = Fs.files.get("plan.json") else panic("the file is gone")
  expect contents == new_contents.bytes
    or (app.has_unsaved_changes() and contents == sample_file.bytes)
}
