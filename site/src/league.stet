// What the player has picked, and the game that follows from it.
import ./rules/game { Game, Pick }

pub live pick = Pick { pond: :mirror, team: :real, heat: 5 }
pub live played = Game(@pick)
