// The forecast that the page shows.
import ../rules/forecast { forecast, schedule }
import ./aim
import ./playback
import ./session

// The pond with only the stones that have really been thrown, including one that's in the air.
pub live standing_pond = match playback.beat {
  some(beat) if beat.stage != :gathering => beat.turn.before.splashed(beat.turn.throw)
  else => session.game.pond
}

pub live is_trying_a_line = session.player is not none and aim.shown is not none

// The same, with the stone that the player is thinking of.
pub live pond = if @is_trying_a_line { session.game.splashed(aim.shown) } else { @standing_pond }

pub live standing_outlooks = forecast(@standing_pond)
pub live outlooks = forecast(@pond)
pub live meetings = schedule(@outlooks)

// The meetings that the line would call off, or beat to their leaves.
pub live stopped = schedule(@standing_outlooks).filter(meeting => not meeting.is_kept_in(@meetings))
