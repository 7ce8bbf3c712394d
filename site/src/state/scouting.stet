// The opponent that every plan is up against.
import ../rules/made_up
import ../rules/opponent { Opponent }

pub live counts = made_up.scout(:wingers, 6)
pub live team = Opponent(@counts, :sharp)
pub live title = made_up.Team.wingers.title
