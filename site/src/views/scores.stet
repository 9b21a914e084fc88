// Each side's points, stones and leaves.
import ../rules/stones { Side }
import ../state/session
import ./leaf_chip { LeafChip }

pub view Scores() {
  <div class="scores">
    <Score side={:gold}/>
    <p class="turn">
      if session.game.is_over() { "The end" } else { "Turn {session.turn_number}" }
    </p>
    <Score side={:violet}/>
  </div>
}

view Score(side: Side) {
  live stones = session.stones_left(side)

  <section
    class="score {side.name}"
    class.throwing={session.game.thrower() == side}
    aria-label={session.record.name_of(side)}
  >
    <strong class="points">"{session.game.pond.score(side)}"</strong>
    <div class="player">
      <h2>{session.record.name_of(side)}</h2>
      <div class="stones" role="img" aria-label="{@stones.with_noun("stone", "stones")} left">
        for _ in 0..@stones { <span class="stone"></span> }
      </div>
    </div>
    <div class="won">
      for leaf in session.game.pond.leaves_of(side) { <LeafChip leaf={leaf}/> }
    </div>
  </section>
}
