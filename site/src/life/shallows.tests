test "a cell's clearance is its gap from the nearest land or deep water, up to 128 paces" {
  shallows = Shallows()
  banks = List.filled_by(cell_count, cell => center_of(cell)).filter(at => not shallows.has(at))
  for cell in 0..cell_count by 7 {
    at = center_of(cell)
    var gap: F32 = 128
    for bank in banks {
      gap = min(gap, ((bank - at).abs() - 8).max(Vec2.zero()).length())
    }

    expect shallows.clearance_at(at).is_near(gap, 0.001)
  }
}
