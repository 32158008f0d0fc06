test "a close-up has its lily's whole halo and its name in the frame" (team: Team) {
  lens = aimed_at(team)
  for corner in [point(-120.0, -165.0), point(120.0, 66.0)] {
    at = lens.project(berth(team) + corner)
    expect 0.0 < at.x < width and 0.0 < at.y < picture_height
  }
}
