import ./samples { at }

const usual = Lob {
  thrower: 0,
  release: 0,
  start: at(0, 0, 1400),
  velocity: Velocity { x: 20_000, y: 0, z: 0 },
  gravity: 0,
  duration: 1_000_000,
}

fn center(lob: Lob, age: Age) -> Point? { Arc.of(lob)?.at(age) }

test "a ball rises and falls" {
  lob = Lob { ..usual, velocity: Velocity { x: 8000, y: -3000, z: 5000 }, gravity: 10_000 }
  expect center(lob, 0) == at(0, 0, 1400)
  expect center(lob, 500_000) == at(4000, -1500, 2650)
  expect center(lob, 1_000_000) == at(8000, -3000, 1400)
}

test "each coordinate is rounded down, and not toward zero" {
  lob = Lob { ..usual, velocity: Velocity { x: 1, y: -1, z: 0 }, gravity: 1 }
  expect center(lob, 1) == at(0, -1, 1399)
}

// It has risen 1.5 mm and fallen 0.125, which would come to 0 if each were rounded alone.
test "a height is rounded only once" {
  lob = Lob { ..usual, velocity: Velocity { x: 0, y: 0, z: 3 }, gravity: 1 }
  expect center(lob, 500_000) == at(0, 0, 1401)
}

test "the longest flights are exact" {
  lob = Lob {
    ..usual,
    start: at(2_000_000_000, -2_000_000_000, -2_000_000_000),
    velocity: Velocity { x: 100_000, y: -100_000, z: -100_000 },
    gravity: 50_000,
    duration: 10_000_000,
  }

  expect center(lob, 10_000_000) == at(2_001_000_000, -2_001_000_000, -2_003_500_000)
}

test "a lob that's just beyond any limit has no arc" {
  (far, fast) = each((2_000_000_001, 100_001), (-2_000_000_001, -100_001))
  lob = each(
    Lob { ..usual, start: at(far, 0, 0) },
    Lob { ..usual, start: at(0, far, 0) },
    Lob { ..usual, start: at(0, 0, far) },
    Lob { ..usual, velocity: Velocity { x: fast, y: 0, z: 0 } },
    Lob { ..usual, velocity: Velocity { x: 0, y: fast, z: 0 } },
    Lob { ..usual, velocity: Velocity { x: 0, y: 0, z: fast } },
    Lob { ..usual, gravity: -1 },
    Lob { ..usual, gravity: 50_001 },
    Lob { ..usual, duration: 0 },
    Lob { ..usual, duration: 10_000_001 },
  )

  expect Arc.of(lob) is none
}

test "the ball stays within the bounds of any part of its flight" (arc: Arc, ages: [Age; 3]) {
  [first, age, last] = ages.sorted() else panic("there are three")
  expect arc.bounds(first, last).has(arc.at(age))
}

// Both ends are a hair under 1401, and the top is exactly there.
test "the bounds have the top of an arc that's rounded down at both ends" {
  lob = Lob { ..usual, velocity: Velocity { x: 0, y: 0, z: 2 }, gravity: 2 }
  expect center(lob, each(999_000, 1_001_000)) == at(0, 0, 1400)
  expect Arc.of(lob)?.bounds(999_000, 1_001_000).high.z == 1401
}
