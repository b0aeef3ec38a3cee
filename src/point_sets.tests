import ./point { Points, usual_points }
import ./samples { points_of }

fn sets_of(candidates: Str, size: Size, limit: Size) -> List<Text> {
  point_sets(points_of(candidates), size, limit).map(all => "{Points { all }}")
}

expect sets_of("5,-2,inf,1,0,2", 3, 3) == ["inf,0,1", "inf,0,2", "inf,0,-2"]
expect sets_of("0,1,inf,4000000000", 3, 9) == ["inf,0,1"]
expect sets_of("0,1,4000000000", 3, 9).is_empty()

test "with room for them, every set comes up once" {
  sets = point_sets(usual_points(9, 4, 64), 5, 1000)
  expect sets.size == 126
  expect Set.of(sets).size == 126
  expect sets.all(set => Set.of(set).size == 5)
}
