// sRGB's curve is irrational, so the page's table of it has to stop somewhere. This checks that
// where it stops changes no verdict, for any two of the 16.7 million colors and any target.
import /site/src/srgb { full_light, lights }

// Each entry is less than 1 too low, and the three channels' weights add up to 10,000.
const error: i128 = 10_000

// The curve is rational up to 10 and at 255, and there the table has no error.
data Shade { brightness: i128, is_exact: Bool }

fn shade(code: Int) -> Shade {
  (red, green, blue) = (code >> 16, (code >> 8) & 255, code & 255)
  Shade {
    brightness: 2126 * lights[red] + 7152 * lights[green] + 722 * lights[blue] + 500 * full_light,
    is_exact: [red, green, blue].all(value => value <= 10 or value == 255),
  }
}

// Counts the pairs that are so near the target that the table's error could put them either side.
fn count_doubtful(sorted: [Shade], target: i128) -> Int {
  var count = 0, first = 0
  for darker in sorted {
    needed = target * darker.brightness
    while first < sorted.size and 10 * (sorted[first].brightness + error) < needed { first += 1 }
    if first == sorted.size { break }
    for lighter in sorted[first..] {
      if 10 * lighter.brightness > needed + target * error { break }
      if not (lighter.is_exact and darker.is_exact) { count += 1 }
    }
  }

  count
}

fn main() -> u8 {
  var shades = List.filled_by(1 << 24, code => shade(code))
  shades.sort_by(one => one.brightness)

  // Any two colors meet a target of 1.0, so this starts at 1.1.
  var doubtful = 0
  for target in 11..=210 { doubtful += count_doubtful(shades, target) }

  Console.print("{doubtful} pairs are too close to call")
  if doubtful == 0 { 0 } else { 1 }
}
