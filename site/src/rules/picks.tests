import ./game { Pick }
import ./pond { Pond, Team }
import ./season_model { every_fixture }

// There are few enough picks that a test can try every one.
pub fn every_pick() -> List<Pick> { every_single_night() + every_round() }

pub fn every_single_night() -> List<Pick> {
  var picks = List<Pick>()
  for pond in Pond.all {
    for team in Team.all {
      for heat in 0..=10 { picks.push(Pick { pond, team, heat }) }
    }
  }

  picks
}

pub fn every_round() -> List<Pick> {
  every_fixture().keys().flat_map(pick => List.filled_by(11, heat => Pick { ..pick, heat }))
}
