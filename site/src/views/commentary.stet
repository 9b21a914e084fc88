// What to do now, and what has happened so far.
import ../rules/effects { effects }
import ../rules/forecast { schedule }
import ../state/aim
import ../state/future
import ../state/hint
import ../state/lesson
import ../state/playback
import ../state/session
import ../words
import ./keys

live status = match playback.beat {
  some(beat) => words.happening(session.record, beat)
  none if hint.is_dead_end => words.dead_end
  none => words.prompt(session.record, session.game, schedule(future.standing_outlooks))
}

pub view Status() {
  <p class="prompt" role="status">{@status}</p>
}

// What the line that's being tried would do.
pub view Promise() {
  <p class="promise" aria-live="polite">
    if (session.player, aim.shown) is (some(side), some(line)) {
      {words.promise(effects(session.game, side, line))}
    }
  </p>
}

pub view History() {
  <section class="panel">
    if session.shown_turns.is_empty() {
      <h2>"Make your rings meet"</h2>
      <p>
        "Each touch of a stone starts a ring, which widens by one cell a turn. Gold rings count +1, "
        "and violet ones −1. Build a net wave as high as a leaf's number, and it's yours."
      </p>
      if lesson.is_offered {
        <button on.click={lesson.start()}>"Learn with a puzzle"</button>
      }
    } else {
      <h2>"So far"</h2>
      <ol
        class="history"
        aria-label="Turns so far"
        tabindex="0"
        on.keydown={keys.keep_arrows(event)}
      >
        for turn in session.shown_turns.reversed() key turn.number() {
          <li
            class.gold={turn.before.thrower() == :gold}
            class.violet={turn.before.thrower() == :violet}
          >
            <strong>"{turn.number()} "</strong>
            <span>{words.story(session.record, turn)}</span>
          </li>
        }
      </ol>
    }
  </section>
}
