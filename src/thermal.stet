// The C library in thm/, which runs in a process of its own. thermal.c answers the port.
import glue
import grants

// The constants of every unit, as the library holds them.
pub foreign type Model

// A transformer that the constants file declares. A load is a multiple of its rated load.
pub data Unit { name: Text, min_load: F64, max_load: F64, constants_checksum: u32 }

// The aging formula takes absolute zero to be -273.
pub type Celsius = F64 where it > -273.0 and it.is_finite()

pub data Temperatures { top_oil: Celsius, hot_spot: Celsius }

// The model was rebuilt from a file that no longer has the constants that the Unit was found with.
pub data ConstantsChanged {}

pub port Thermal {
  Model.load(constants: grants.Readable) readonly -> Model fails glue.LibraryError

  // Returns those that are declared, by name.
  Model.find(self, names: [Text]) readonly -> Map<Text, Unit>

  // Returns the temperatures at the end of an interval. With no `start`, the unit has already
  // settled at this load and ambient. The library keeps nothing from one step to the next.
  Model.step(
    self,
    unit: Unit,
    start: Temperatures?,
    load: F64,
    ambient: Celsius,
    length: Duration,
  ) readonly -> Temperatures fails ConstantsChanged
    guarded claim if succeeds { result.hot_spot >= result.top_oil }
}
