// Keeps the report in its folder. It's one file that's replaced whole, so a total and its resume
// point are always saved together.
import io
import ./report { Entry, Report }

pub type SaveEvery = Int where it >= 1

// `unsaved` is how many intervals have been counted since the last save, over all the units.
pub type Store {
  pub readonly report: Report,
  file: Path,
  lock: io.Lock,
  save_every: SaveEvery,
  unsaved: Int = 0,
}

pub data CantOpen { message: Text }

pub fn Store.open(folder: Path, save_every: SaveEvery) -> Store {
  file: Path = "{folder}/report.json"
  {
    io.make_folders(folder)

    // Without the lock, one run's save would erase the units that another had added.
    lock = io.lock("{folder}/", 0s) catch io.Error { reason: :busy, .. } {
      fail CantOpen { message: "another run is using the report in {folder}" }
    }

    Store { report: load(file), file, lock, save_every }
  } catch io.Error(e) {
    fail CantOpen { message: e.unquoted() }
  }
}

fn load(file: Path) -> Report {
  saved = io.read(file) catch io.Error { reason: :missing, .. } { return Report { units: Map() } }
  Report.decode(saved) catch e { fail CantOpen { message: "{file} is damaged: {e.problem}" } }
}

pub fn Store.intervals_until_save(self) -> Int { @save_every - @unsaved }

// Replaces a unit's entry with a later one, and saves the report if that's due.
pub fn Store.put(edit self, unit_name: Str, take entry: Entry) {
  earlier = if @report.units.get(unit_name) is some(had) { had.tally.counted() } else { 0 }
  @unsaved += entry.tally.counted() - earlier
  @report.units[unit_name] = entry
  if @unsaved >= @save_every { @save() }
}

pub fn Store.save(edit self) {
  io.save(@file, @report.encode())
  @unsaved = 0
}
