// The C library in thm/, which runs in a process of its own. thermal.c answers the port.
import glue
import grants

// The constants of every unit, as the library holds them.
pub foreign type Model

// A transformer that the constants file declares. A load is a multiple of its rated load.
pub data Unit { name: Text, min_load: F64, max_load: F64, constants_checksum: u32 }

pub port Thermal {
  Model.load(constants: grants.Readable) readonly -> Model fails glue.LibraryError
  Model.find(self, name: Str) readonly -> Unit?
}
