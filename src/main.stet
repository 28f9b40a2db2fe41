import ./vector_vibration
import ./vibration

// The commands come with the log reader. Until then, this measures a made-up pass.
fn main() {
  readings: List<i16> = [1000, 2500, 400, 100, 1000]
  Console.print("{vector_vibration.measure(readings, vibration.baseline(readings), 1000)}")
}
