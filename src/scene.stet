// What the fast and the plain calculations of radiant exchange are both given, and both return.
import ./geometry { Element }
import ./room { Patch, Room }

// Emitters that share one radiant watt equally. Each spreads its share by the cosine law.
pub data Source { emitters: List<Element> }

// A probe measures the reflected heat at a point, and neither blocks nor reflects any. Probes
// come in batches, such as one for each protected surface, and their totals are in that order.
pub data Scene { room: Room, patch_size: F64, sources: List<Source>, probes: List<List<Element>> }

pub fn Scene.patches(self) -> List<Patch> { @room.patches(@patch_size) }

// The heat that arrives from one source, in W/m² for each radiant watt.
pub data Totals {
  patches: List<F64>,  // Direct and reflected heat together.
  probes: List<F64>,   // Reflected heat alone.
}
