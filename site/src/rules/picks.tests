import ./game { Pick }
import ./pond { Pond, Team }

// There are few enough picks that a test can try every one.
pub fn every_pick() -> List<Pick> {
  var picks = List<Pick>()
  for pond in Pond.all {
    for team in Team.all {
      for heat in 0..=10 { picks.push(Pick { pond, team, heat }) }
    }
  }

  picks
}
