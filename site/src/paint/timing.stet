// The stages in which a turn is shown.
import ../rules/pond { Pond }
import ../rules/record { Turn }

pub type Stage = skipping | spreading | gathering

// One stage of one turn.
pub data Beat { turn: Turn, stage: Stage }

pub const time_per_cell = 85ms

pub fn beats_of(turn: Turn) -> List<Beat> {
  Stage.all.map(stage => Beat { turn, stage }).filter(beat => beat.length() > 0s)
}

pub fn Beat.length(self) -> Duration {
  match @stage {
    :skipping => time_per_cell * (@turn.throw?.range() else 0)
    :spreading => 800ms
    :gathering => if @turn.leaves_won().is_empty() { 0s } else { 1300ms }
  }
}

// The pond as it is when this stage begins.
pub fn Beat.pond(self) -> Pond {
  match @stage {
    :skipping => @turn.before.pond
    :spreading => @turn.before.splashed(@turn.throw)
    :gathering => @turn.after.pond
  }
}

// Goes from 0 to 1, starting and stopping gently.
pub fn eased(progress: F64) -> F64 {
  share = progress.clamp(0.0, 1.0)
  share * share * (3.0 - 2.0 * share)
}
