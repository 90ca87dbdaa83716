import random

fn random_run(edit rng: random.Rng) -> Run? {
  if rng.chance(0.3) { return none }
  top = rng.below(20)
  Run { top, bottom: top + 1 + rng.below(8) }
}

fn share_a_centimetre(a: Run?, b: Run?) -> Bool {
  (some(one), some(other)) = (a, b) else return false
  max(one.top, other.top) < min(one.bottom, other.bottom)
}

fn clashes(a: Row, b: Row, clash: Clash) -> Bool {
  match clash {
    :new_site => share_a_centimetre(a.new_depths, b.new_depths)
    :old_hole => a.name != b.name and share_a_centimetre(a.old_depths, b.old_depths)
  }
}

test "rows in any order are refused exactly when two of them clash" {
  var rng = random.new(1), accepted = 0, refused = [0, 0]
  for _ in 0..5000 {
    rows = List.filled_by(rng.below(6), _ => Row {
      name: if rng.chance(0.7) { "shale" } else { "coal" },
      old_depths: random_run(edit rng),
      new_depths: random_run(edit rng),
    })

    layers = Layers(rows) catch e {
      expect e.first < e.second and clashes(rows[e.first], rows[e.second], e.clash)
      refused[Int(e.clash)] += 1
      continue
    }

    accepted += 1
    for i, row in rows {
      expect not rows[..i].any(other => Clash.all.any(clash => clashes(row, other, clash)))
    }

    expect layers.all.map(layer => layer.new_depths.top)
      == rows.filter_map(row => row.new_depths?.top).sorted()
  }

  expect accepted > 1000 and refused.all(count => count > 200)
}
