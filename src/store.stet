// Keeps the report in its folder. It's one file that's replaced whole, so a total and its resume
// point are always saved together.
import io
import ./report { Entry, Report }

pub type SaveEvery = Int where it >= 1

// `unsaved` is how many intervals have been counted since the last save, over all the units.
pub type Store {
  pub readonly report: Report,
  file: Path,
  lock: io.Lock,
  save_every: SaveEvery,
  unsaved: Int = 0,
}

pub data CantOpen { message: Text }

pub fn Store.open(folder: Path, save_every: SaveEvery) -> Store {
  claim before load(_) { io.lock returned _ }
  claim if succeeds {
    last load(from) returned loaded and from == result.file and identical(result.report, loaded)
  }

  file: Path = "{folder}/report.json"
  {
    io.make_folders(folder)

    // Without the lock, one run's save would erase the units that another had added.
    lock = io.lock("{folder}/", 0s) catch io.Error { reason: :busy, .. } {
      fail CantOpen { message: "another run is using the report in {folder}" }
    }

    Store { report: load(file), file, lock, save_every }
  } catch io.Error(e) {
    fail CantOpen { message: e.unquoted() }
  }
}

fn load(file: Path) -> Report {
  // Only a missing file starts the totals again.
  claim if succeeds {
    (io.read failed io.Error { reason: :missing, .. } and result.units.is_empty())
      or any io.read(path, _) returned contents {
        path == file
          and any Report.decode(source) returned decoded {
            source == contents and identical(result, decoded)
          }
      }
  }

  saved = io.read(file) catch io.Error { reason: :missing, .. } { return Report { units: Map() } }
  Report.decode(saved) catch e { fail CantOpen { message: "{file} is damaged: {e.problem}" } }
}

pub fn Store.intervals_until_save(self) -> Int { @save_every - @unsaved }

// Replaces a unit's entry with a later one, and saves the report if that's due.
pub fn Store.put(edit self, unit_name: Str, take entry: Entry) {
  claim @report.units.get(unit_name) is some(kept) and identical(kept, old entry)
  claim every other: Text {
    other == unit_name or identical(@report.units.get(other), (old @report.units).get(other))
  }

  // A save is due once --save-every intervals have been counted, over all the units.
  spec had_at = (old @report.units).get(unit_name)?.tally.resume_at else 1
  spec counted = old @unsaved + old entry.tally.resume_at - had_at
  claim (Store.save called) == (counted >= old @save_every)
  claim if succeeds {
    @unsaved == if counted >= old @save_every { 0 } else { counted }
  }

  earlier = if @report.units.get(unit_name) is some(had) { had.tally.counted() } else { 0 }
  @unsaved += entry.tally.counted() - earlier
  @report.units[unit_name] = entry
  if @unsaved >= @save_every { @save() }
}

// Removes these units' entries, and saves the report without them.
pub fn Store.forget(edit self, unit_names: [Text]) {
  claim @report.is_without(unit_names, old @report)
  claim before Store.save(saving) { saving.report.is_without(unit_names, old @report) }
  claim if succeeds { Store.save returned _ }

  forgotten = Set.of(unit_names)
  @report.units.retain((name, _) => not forgotten.has(name))
  @save()
}

pub fn Store.save(edit self) {
  claim identical(@report, old @report)
  claim before io.save(path, contents, is_durable) {
    path == old @file
      and is_durable
      and last Report.encode(encoded) returned text
      and identical(encoded, old @report)
      and contents == text
  }

  claim if succeeds { io.save returned _ }

  io.save(@file, @report.encode())
  @unsaved = 0
}
