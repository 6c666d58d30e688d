// Runs the two benchmarks on lists of their full size. The checksums are those of the package's
// first version, which had a plain doubly linked list and compared whole labels.
import random
import ../bench/build { run_build }
import ../bench/drawing { Usage, run_drawing }

data WrongChecksum { load: Text, checksum: Int }

fn main() {
  for usage in Usage.all {
    drawn = run_drawing(50_000, 4_000_000, usage)
    if drawn != -4_652_460_611_966_571_752 {
      fail WrongChecksum { load: "drawing {usage}", checksum: drawn }
    }
  }

  var rng = random.new(1)
  built = run_build(2_000_000, edit rng)
  if built != -4_248_998_912_711_812_968 { fail WrongChecksum { load: "build", checksum: built } }
}
