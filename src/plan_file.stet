// Opens the engineer's file, and carries out the interface's requests to save and to quit.
// What follows from each outcome is in unsaved.stet.
import file_changes { Snapshot }
import file_details
import io
import ./app { App, Ending, FileTrouble, SaveRequest }
import ./sample
import ./saved { Saved }

// `last_seen` is what the file held when this program last read or wrote it.
pub type PlanFile { path: Path, last_seen: Snapshot }

pub fn open(path: Path) -> (PlanFile, App) {
  last_seen = file_changes.snapshot(path)
  opened = if last_seen.bytes is some(bytes) {
    app_for(bytes)
  } else {
    App(
      sample.starting_plan,
      "That's a new file, so here is a sample to start from. Press s to save it.",
    )
  }

  (PlanFile { path, last_seen }, opened)
}

fn app_for(bytes: [u8]) -> App {
  claim if Saved.from_json(bytes) returns in_file {
    succeeds
      and result.plan == in_file.plan
      and result.has_unsaved_changes() == (in_file != Saved(result.plan))
  } else {
    fails
  }

  App.from_file(Saved.from_json(bytes))
}

pub fn PlanFile.save(edit self, edit app: App, request: SaveRequest) {
  claim app.plan == old app.plan
  claim PlanFile.write.calls.size == 1
  claim before PlanFile.write(file, written, overwrites) {
    written == Saved(old app.plan).to_json().bytes
      and overwrites == request.overwrites
      and file.last_seen.bytes == old @last_seen.bytes
  }

  // A plan only counts as saved once it has been written. After any failure no plan does, so undo
  // can't reach one.
  claim before App.finish_save(_, _) { PlanFile.write returned _ }
  claim if PlanFile.write returned _ {
    app.save_state == :kept(app.plan) and @last_seen.bytes == Saved(app.plan).to_json().bytes
  } else {
    app.save_state is :save_owed
      and app.ending == old app.ending
      and @last_seen.bytes == old @last_seen.bytes
  }

  contents = Saved(app.plan).to_json().into_bytes()
  @write(contents, request.overwrites) catch e {
    if e.reason is :changed { return app.ask_to_overwrite(request) }
    return app.fail_save("{e}")
  }

  @last_seen = Snapshot { bytes: contents }
  app.finish_save(request)
}

pub fn PlanFile.quit(self, edit app: App, ending: Ending) {
  spec was_saved = not (old app).has_unsaved_changes()
  claim app.plan == old app.plan
  claim if was_saved { PlanFile.read.calls.size == 1 }
  claim if was_saved and any PlanFile.read(_) returned found { found == @last_seen.bytes } {
    app.ending == ending
  } else {
    app.ending == old app.ending and app.dialog is some(:unsaved(_)) and app.has_unsaved_changes()
  }

  app.quit_or_ask(ending, () => @trouble())
}

// Returns none if the file is as it was last seen.
fn PlanFile.trouble(self) -> FileTrouble? {
  found = @read() catch e {
    return if e.reason is :too_large | :changed { :changed } else { :unreadable }
  }

  if found == @last_seen.bytes { none } else if found is none { :gone } else { :changed }
}

// Returns none if there's no file. Unlike a snapshot, it doesn't wait on a pipe. A file that has
// grown can't be the one that was last seen, and may not fit in memory, so that's too large.
fn PlanFile.read(self) -> List<u8>? {
  claim never uses files except [files.read]
  claim if succeeds {
    if result is some(contents) {
      any io.File.read_all(_, _) returned found { found == contents }
    } else {
      file_details.open_regular_file failed io.Error { reason: :missing | :not_folder, .. }
    }
  }

  file = file_details.open_regular_file(@path) catch e {
    if e.reason is :missing | :not_folder { return none }
    fail e
  }

  file.read_all(@last_seen.bytes?.size else 0)
}

fn PlanFile.write(self, contents: [u8], overwrites: Bool) {
  claim never uses files except [io.save, Snapshot.replace_if_unchanged]
  claim before io.save(_, written, durable) { overwrites and written == contents and durable }
  claim before Snapshot.replace_if_unchanged(seen, _, written) {
    seen.bytes == @last_seen.bytes and written == contents
  }

  claim if succeeds {
    io.save returned _ or Snapshot.replace_if_unchanged returned _
  }

  if overwrites {
    io.save(@path, contents)
  } else {
    @last_seen.replace_if_unchanged(@path, contents)
  }
}
