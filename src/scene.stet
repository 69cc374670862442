// What the fast and the plain calculations of radiant exchange are both given, and both return.
import ./geometry { Element }
import ./room { Patch }

// Emitters that share one radiant watt equally. Each spreads its share by the cosine law.
pub data Source { emitters: List<Element> }

// A probe measures the reflected heat at a point, and neither blocks nor reflects any.
pub data Scene { patches: List<Patch>, sources: List<Source>, probes: List<Element> }

// The heat that arrives from one source, in W/m² for each radiant watt.
pub data Totals {
  patches: List<F64>,  // Direct and reflected heat together.
  probes: List<F64>,   // Reflected heat alone.
}
