import random
import ./color { rgb }

const black = rgb(0x000000)
const gray = rgb(0x767676)
const white = rgb(0xffffff)

fn triangle(first: Size, target: contrast.Target) -> List<Pair> {
  [
    Pair { front: first + 1, back: first, target },
    Pair { front: first + 2, back: first, target },
    Pair { front: first + 2, back: first + 1, target },
  ]
}

// The slow, plain model, which tries every way to finish an assignment.
fn can_finish(pairs: [Pair], options: [List<Color>], chosen: List<Color>) -> Bool {
  if chosen.size == options.size {
    return pairs.all(pair => meets(chosen[pair.front], chosen[pair.back], pair.target))
  }

  options[chosen.size].any(color => can_finish(pairs, options, chosen + [color]))
}

test "three roles that all sit on each other need three colors" {
  expect solve(triangle(0, 45), List.filled(3, [black, white])) is none
  expect solve(triangle(0, 45), List.filled(3, [black, white, gray])) == [black, white, gray]
  expect solve(triangle(0, 46), List.filled(3, [black, white, gray])) is none
}

test "a conflict among the last roles is found without trying all the others" {
  colors: List<Color> = [black, white, gray, rgb(0x111111), rgb(0xeeeeee), rgb(0x888888)]
  expect solve(triangle(9, 46), List.filled(12, colors)) is none
}

test "the search agrees with trying every assignment" {
  var rng = random.new(1), solved = 0
  for _ in 0..300 {
    options = List.filled_by(5, _ => List.filled_by(3, _ => rgb(u32(rng.below(256)) * 0x010101)))
    pairs = List.filled_by(6, _ => {
      front = 1 + rng.below(4)
      Pair { front, back: rng.below(front), target: 10 + rng.below(30) }
    })

    is_solved = solve(pairs, options) is not none
    expect is_solved == can_finish(pairs, options, [])
    if is_solved { solved += 1 }
  }

  // Both answers have to be common for the comparison to mean much.
  expect 60 < solved < 240
}

test "a conflict that only guessing can find isn't met again for each unrelated guess" {
  // Three dark and three light colors leave every option a partner, but can't make a triangle.
  colors: List<Color> =
    [0x000000, 0x080808, 0x101010, 0xf0f0f0, 0xf8f8f8, 0xffffff].map(code => rgb(u32(code)))
  unrelated = List.filled_by(20, at => Pair { front: 2 * at + 1, back: 2 * at, target: 150 })
  expect solve(unrelated + triangle(40, 20), List.filled(43, colors)) is none
}
