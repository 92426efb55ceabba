import ./geometry { polar }
import ./tour
import ./wild

const walled = Garden { hedges: [Line { from: at(300, 300), to: at(600, 300) }] }

test "a hedge blocks the view across it, and not along it or past its end" {
  expect walled.blocks_view(at(450, 500), at(450, 100))
  expect walled.blocks_view(at(616, 500), at(616, 100))
  expect not walled.blocks_view(at(618, 500), at(618, 100))
  expect not walled.blocks_view(at(100, 320), at(800, 320))
  expect not walled.blocks_view(at(450, 500), at(450, 320))
}

test "the dog slides along a hedge that he runs into" {
  expect walled.walk(at(450, 334), at(2, -3)).distance_to(at(452, 333)) < 0.01
}

test "the dog slides along the fence" { expect walled.walk(at(41, 100), at(-3, 2)) == at(40, 102) }

test "the dog can't squeeze between a hedge and the fence" {
  narrow = Garden { hedges: [Line { from: at(60, 300), to: at(200, 300) }] }
  var place = at(40, 400)
  for _ in 0..100 { place = narrow.walk(place, at(0, -3)) }
  expect place.y > 320.0
}

test "the dog slides round both ends of every hedge in the nine gardens" {
  garden = tour.level_at(each(4..=9)).garden
  for hedge in garden.hedges {
    for (end, other) in [(hedge.from, hedge.to), (hedge.to, hedge.from)] {
      outward = polar(1, (end - other).angle())
      from = end + outward * 33.5

      // He loses the part of the step that's into the hedge, and keeps the part that's along it.
      after = garden.walk(from, outward.turned_right() * 2.0 - outward * 2.0)
      expect hedge.distance_to(after).is_near(33, 0.01)
      expect (after - from).dot(outward.turned_right()).is_near(2.1, 0.05)
    }
  }
}

test "the dog stops in the corner between two hedges" {
  cornered = Garden { hedges: walled.hedges + [Line { from: at(500, 300), to: at(500, 500) }] }
  var place = at(440, 350)
  for _ in 0..30 { place = cornered.walk(place, at(3, -3)) }
  expect place.distance_to(at(467, 333)) < 0.01
}

// Some wild gardens have a hedge that meets the fence, where no claim says which place he ends at.
test "no step beside a hedge takes him further than he was pulled" {
  garden = wild.level_from(each(1..=30)).garden
  for hedge in garden.hedges {
    for end in [hedge.from, hedge.to] {
      for bearing in 0..63 {
        from = end + polar(33.5, F64(bearing) / 10.0)
        if not garden.has_room_at(from) { continue }
        for heading in 0..21 {
          // Sliding round the end of a hedge can stretch a step by a quarter of a percent.
          after = garden.walk(from, polar(4.75, F64(heading) * 0.3))
          expect after.distance_to(from) <= 4.75 * 1.003
        }
      }
    }
  }
}
