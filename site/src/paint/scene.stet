// All that one frame of the picture shows.
import ../rules/forecast { Meeting }
import ../rules/grid { Cell }
import ../rules/pond { Pond }
import ../rules/rings { Ring }
import ../rules/stones { Side, Throw }
import ./timing { Beat, eased }

// Where the picked leaf is. `turn` is the last that was really played, even in a forecast.
pub data Pick { cell: Cell, turn: Int }

// `flight`, `spread` and `gathering` each run from 0 to 1, as the stone crosses the water, the
// rings take their next step, and the leaves that were just won go to the bank.
pub data Scene {
  pond: Pond,
  meetings: List<Meeting> = [],
  thrower: Side? = none,
  throw: Throw? = none,
  flight: F64? = none,
  spread: F64 = 0.0,
  gathering: F64? = none,
  is_playing: Bool = false,
  is_forecast: Bool = false,
  // The rings that aren't under this cell are dimmed.
  focus: Cell? = none,
  pick: Pick? = none,
}

// A figure that's being looked at has the rings to itself.
pub fn Scene.dims(self, ring: Ring) -> Bool {
  if @focus is some(cell) { return not ring.is_under(cell) }
  @pick is some(pick) and not ring.reaches_after(pick.turn, pick.cell)
}

pub fn scene_of(beat: Beat, progress: F64) -> Scene {
  still = Scene { pond: beat.pond(), thrower: beat.turn.before.thrower(), is_playing: true }
  match beat.stage {
    :skipping => Scene { ..still, throw: beat.turn.throw, flight: progress }
    :spreading => Scene { ..still, spread: eased(progress) }
    :gathering => Scene { ..still, gathering: progress }
  }
}
