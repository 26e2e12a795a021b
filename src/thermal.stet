// The C library in thm/, which runs in a process of its own. thermal.c answers the port.
import glue
import grants

// The constants of every unit, as the library holds them.
pub foreign type Model

// A transformer that the constants file declares. A load is a multiple of its rated load.
pub data Unit {
  name: Text,
  min_load: F64,
  max_load: F64,
  constants_checksum: u32,
  legacy_checksum: u32,  // what earlier builds saved, which differs if a constant is minus zero
}

// The aging formula takes absolute zero to be -273.
pub type Celsius = F64 where it > -273.0 and it.is_finite()

pub data Temperatures { top_oil: Celsius, hot_spot: Celsius }

// The model was rebuilt from a file that no longer has the constants that the Unit was found with.
pub data ConstantsChanged {}

// The library's process finds nothing at the path, or a pipe or a device, and so didn't try to load
// it. constants.stet works out why.
pub data NoOrdinaryFile {}

pub port Thermal {
  // Only notes where the file is, and runs none of the library. `reopen` needs a Model to be made
  // by main's own task, which can't catch a crash. The next call loads it, as it does after a
  // crash.
  Model.open(constants: grants.Readable) readonly -> Model

  // Loads the file, and returns each of these units that it declares.
  Model.load(self, names: [Text]) readonly -> Map<Text, Unit>
    fails glue.LibraryError | NoOrdinaryFile

  // Returns the temperatures at the end of an interval. With no `start`, the unit has already
  // settled at this load and ambient. The library keeps nothing from one step to the next.
  Model.step(
    self,
    unit: Unit,
    start: Temperatures?,
    load: F64,
    ambient: Celsius,
    length: Duration,
  ) readonly -> Temperatures fails ConstantsChanged
    guarded claim if succeeds { result.hot_spot >= result.top_oil }
}
