// Keeps the report in its folder. It's one file that's replaced whole, so a total and its resume
// point are always saved together.
import io
import json
import ./report { Entry, Report }

pub type Store { pub readonly report: Report, file: Path, lock: io.Lock }

pub data CantOpen { message: Text }

pub fn Store.open(folder: Path) -> Store {
  file: Path = "{folder}/report.json"
  {
    io.make_folders(folder)

    // Without the lock, one run's save would erase the units that another had added.
    lock = io.lock("{folder}/", 0s) catch io.Error { reason: :busy, .. } {
      fail CantOpen { message: "another run is using the report in {folder}" }
    }

    Store { report: load(file), file, lock }
  } catch io.Error(e) {
    fail CantOpen { message: e.unquoted() }
  }
}

fn load(file: Path) -> Report {
  saved = io.read(file) catch io.Error { reason: :missing, .. } { return Report { units: Map() } }
  json.decode_saved<Report>(saved) catch e { fail CantOpen { message: "{file} is damaged: {e}" } }
}

pub fn Store.put(edit self, unit_name: Str, take entry: Entry) { @report.units[unit_name] = entry }

pub fn Store.save(self) { io.save(@file, json.pretty(json.encode(@report)) + "\n") }
