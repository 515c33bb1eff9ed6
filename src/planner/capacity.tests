// beds.tests also compares these answers with models, as it then gives the guests their beds.
import random

// Tries every way to give each circle some of the cribs and the upper bunks.
fn fewest_ordinary_beds(circles: [Load], cribs: Int, bunks: Int) -> Int? {
  circle = circles.first() else return 0
  var counts = List<Int>()
  for in_cribs in circle.needing_cribs..=min(circle.babies, cribs) {
    for in_bunks in 0..=min(circle.climbers, bunks) {
      rest = fewest_ordinary_beds(circles[1..], cribs - in_cribs, bunks - in_bunks) else continue
      counts.push(rest + (circle.guests - in_cribs - in_bunks).ceil_div(2))
    }
  }

  counts.min()
}

test "in a dormitory, the formula needs as many beds as the best choice of cribs and bunks" {
  set_time_limit(120s)
  var rng = random.new(1)
  for _ in 0..100_000 {
    var circles = Circles {}, load = Load {}, loads = List<Load>()
    for _ in 0..=rng.below(6) {
      (babies, climbers) = (rng.below(2) * rng.below(4), rng.below(2) * rng.below(4))
      circle = Load {
        guests: babies + climbers + rng.below(3),
        babies,
        climbers,
        needing_cribs: min(babies, rng.below(6) / 4),
      }

      circles.add(circle)
      loads.push(circle)
      load = load.plus(circle)
    }

    (cribs, upper_bunks) = (load.needing_cribs + rng.below(5), rng.below(6))
    fewest = fewest_ordinary_beds(loads, cribs, upper_bunks) else panic("there are enough cribs")
    for ordinary_beds in [fewest - 1, fewest] {
      space = Space { limit: 60, cribs, upper_bunks, for_anyone: 2 * ordinary_beds, ordinary_beds }
      expect space.has_beds_by_circle(load, circles) == (ordinary_beds == fewest)
    }
  }
}
