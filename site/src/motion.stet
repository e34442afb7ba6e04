// How the stones move when the pan changes. The same motion serves for a swirl, a new deal and a
// step back through a replay, since it only compares the stones before with the stones after.
import math { pi, tau }
import ./stone { Stone, quirk, rim_radius }

// The stones at `progress`, from 0 to 1, of the way from one heap to the next.
pub fn between(before: [Stone], after: [Stone], progress: F64) -> List<Stone> {
  if progress >= 1.0 { return after }
  starts = Map.of(before, stone => (stone.word.text, stone))
  staying = Set.of(after.map(stone => stone.word.text))
  settling = after.map(end => match starts.get(end.word.text) {
    some(start) => swirled(start, end, progress)
    none => poured_in(end, progress)
  })

  leaving = before.filter(stone => not staying.has(stone.word.text))
  settling + leaving.map(stone => washed_out(stone, progress))
}

// How far the pan itself is pushed from the middle, as the prospector's hands circle.
pub fn sway(progress: F64) -> (F64, F64) {
  reach = 13.0 * (pi * progress).sin()
  (reach * (2.0 * tau * progress).cos(), reach * (2.0 * tau * progress).sin())
}

// A stone that stays goes once round the pan, and finds its new place after the others have left.
fn swirled(start: Stone, end: Stone, progress: F64) -> Stone {
  settled = ease(progress, from: 0.45, to: 1.0)
  moved = Stone {
    ..end,
    x: mix(start.x, end.x, settled),
    y: mix(start.y, end.y, settled),
    size: mix(start.size, end.size, settled),
    tilt: mix(start.tilt, end.tilt, settled),
    opacity: mix(start.opacity, 1.0, settled),
  }

  carried_round(moved, progress)
}

// A stone that's washed out spirals over the rim, and sinks.
fn washed_out(stone: Stone, progress: F64) -> Stone {
  delay = 0.25 * quirk(stone.word, 3)
  radius =
    mix(stone.x.hypot(stone.y), rim_radius + 110.0, ease(progress, from: delay, to: delay + 0.7))
  angle = stone.y.atan2(stone.x)
  opacity = stone.opacity * (1.0 - ease(radius, from: rim_radius - 50.0, to: rim_radius + 40.0))
  carried_round(
    Stone { ..stone, x: radius * angle.cos(), y: radius * angle.sin(), opacity },
    progress,
  )
}

fn poured_in(stone: Stone, progress: F64) -> Stone {
  delay = 0.55 * quirk(stone.word, 4)
  landed = ease(progress, from: delay, to: delay + 0.25)
  Stone {
    ..stone,
    y: stone.y - 50.0 * (1.0 - landed),
    size: stone.size * mix(1.5, 1.0, landed),
    opacity: landed,
  }
}

// The water turns faster near the middle, and rocks each stone as it goes.
fn carried_round(stone: Stone, progress: F64) -> Stone {
  churn = (pi * progress).sin().powi(2)
  lead = 0.9 * (1.0 - stone.x.hypot(stone.y) / rim_radius) * churn
  angle = tau * ease(progress, from: 0.0, to: 1.0) + lead
  Stone {
    ..stone,
    x: stone.x * angle.cos() - stone.y * angle.sin(),
    y: stone.x * angle.sin() + stone.y * angle.cos(),
    tilt: stone.tilt + 0.5 * churn * (tau * (quirk(stone.word, 5) + progress)).sin(),
  }
}

fn mix(from: F64, to: F64, share: F64) -> F64 { from + (to - from) * share }

// Rises smoothly from 0 to 1 as `value` goes between the two limits.
fn ease(value: F64, from: F64, to: F64) -> F64 {
  share = ((value - from) / (to - from)).clamp(0.0, 1.0)
  share * share * (3.0 - 2.0 * share)
}
