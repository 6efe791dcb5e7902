// Opens the engineer's file, and carries out the saves that the interface asks for.
import file_changes { Snapshot }
import io
import ./app { App, SaveRequest }
import ./sample
import ./saved { Saved }

// `last_seen` is what the file held when this program last read or wrote it.
pub type PlanFile { path: Path, last_seen: Snapshot }

pub fn open(path: Path) -> (PlanFile, App) {
  last_seen = file_changes.snapshot(path)
  (PlanFile { path, last_seen }, app_for(last_seen.bytes))
}

fn app_for(contents: List<u8>?) -> App {
  bytes = contents else return App(
    sample.starting_plan,
    "That's a new file, so here is a sample to start from. Press s to save it.",
  )

  found = Saved.from_json(bytes)
  if found.is_up_to_date() { return App(found.plan) }
  App(found.plan, "The file's thresholds don't match its plan. Press s to bring them up to date.")
}

pub fn PlanFile.save(edit self, edit app: App, request: SaveRequest) {
  contents = Saved(app.plan).to_json().into_bytes()
  @write(contents, request.overwrites) catch e {
    if e.reason is :changed { return app.ask_to_overwrite(request) }
    return app.notice.add("Not saved: {e}")
  }

  @last_seen = Snapshot { bytes: contents }
  app.finish_save(request)
}

fn PlanFile.write(self, contents: [u8], overwrites: Bool) {
  if overwrites {
    io.save(@path, contents)
  } else {
    @last_seen.replace_if_unchanged(@path, contents)
  }
}
