// What the player has picked, and the game that follows from it. The pick lives in the address, so
// that a reload or a shared link shows the same night.
import router
import ./rules/game { Game, Pick }
import ./rules/lily { Heat }
import ./rules/pond { Pond, Team }

pub live pick = Pick {
  pond: Pond.from_name(router.query("pond") else "") else :mirror,
  team: Team.from_name(router.query("lily") else "") else :real,
  heat: parse_heat(router.query("heat") else "") else 5,
}

pub live played = Game(@pick)

fn parse_heat(text: Str) -> Heat? { Heat.of(try text.to_int()) }

pub fn choose(chosen: Pick) {
  router.replace("?pond={chosen.pond.name}&lily={chosen.team.name}&heat={chosen.heat}")
}
