import random
import ./cut

// The cut's own check panics unless the flow is a maximum one. These networks are large enough for
// trees to be split and hung again, and have repeated links and circles too.
test "a random network's flow passes the check" (seed: u64) {
  var rng = random.new(seed)
  size = 1 + rng.below(300)
  (reach, most) = (1 + rng.below(size), [2, 10, 1000][rng.below(3)])
  links = List.filled_by(rng.below(4 * size), _ => {
    better = rng.below(size)
    Link { better, worse: (better + rng.below(reach + 1)) % size }
  })

  gains = List.filled_by(size, _ => i128((rng.below(3) - 1) * rng.below(1 + rng.below(most))))
  is_upper = cut.best_upper_side(links, gains)
  expect links.all(link => is_upper[link.worse] or not is_upper[link.better])
}
