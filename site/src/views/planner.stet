// The leaves to pick from, any reminder, and the plans for the leaf that's picked.
import ../rules/plans { Plan, plans_for }
import ../rules/pond { Leaf }
import ../rules/reminders { Reminder }
import ../rules/stones { Side }
import ../state/aim
import ../state/pick
import ../state/reminder
import ../state/session
import ../words
import ./leaf_chip { LeafChip }

const shown_at_first = 5

pub view Planner() {
  <section class="panel planner {(session.player else :gold).name}">
    <header><h2>"Plans"</h2><p>"square/stride"</p></header>
    <div class="leaves" role="group" aria-label="Leaves">
      for leaf in session.game.pond.leaves.filter(it => it.is_afloat()) {
        <button
          aria-label="Pick {leaf.label()}"
          aria-pressed={pick.leaf == leaf}
          disabled={session.player is none}
          on.click={pick.toggle(leaf)}
        >
          <LeafChip leaf={leaf}/>
        </button>
      }
    </div>
    <div class="offers">
      if reminder.due is some(due) { <Finish reminder={due}/> }
      if (session.player, pick.leaf) is (some(side), some(leaf)) {
        <PlanList key={leaf.name} side={side} leaf={leaf}/>
      } else {
        <div class="plans"><p>"Pick a leaf to see the plans that take it or save it."</p></div>
      }
    </div>
  </section>
}

view Finish(reminder: Reminder) {
  live rest = reminder.plan(session.game)

  <div class="reminder">
    if @rest is some(plan) {
      <Group title="Finish {reminder.leaf.label()}" plans={[plan]}/>
    } else {
      <p>{words.plan_is_off(reminder)}</p>
    }
  </div>
}

view PlanList(side: Side, leaf: Leaf) {
  live place = session.game.pond.leaves.find(leaf)
  live found = @place.map(index => plans_for(session.game, side, index))

  list = @found else return

  <div class="plans">
    <p>{words.about_plans(session.record, side, leaf, list)}</p>
    <Group title="Take {leaf.label()}" plans={list.takes}/>
    <Group title="Save {leaf.label()}" plans={list.saves}/>
    <Group title="Take {leaf.label()} with two stones" plans={list.two_stone}/>
  </div>
}

view Group(title: Str, plans: [Plan]) {
  // Every change to the game is saved, so choosing a plan or a reminder never makes one.
  claim never uses Storage

  var shows_all = false

  if plans.is_empty() { return }
  <div class="group" role="group" aria-label={title}>
    <h3>{title}</h3>
    for plan in plans.first_items(if @shows_all { plans.size } else { shown_at_first }) {
      <button
        class="plan"
        aria-pressed={aim.chosen == plan.first}
        on.click={aim.choose(plan.first)}
      >
        <strong>"{words.lines_of(plan)} "</strong>
        <small>{words.reward_of(plan)}</small>
      </button>
    }
    if plans.size > shown_at_first {
      <button class="ghost more" aria-expanded={@shows_all} on.click={@shows_all = not @shows_all}>
        if @shows_all { "Show fewer" } else { "Show {plans.size - shown_at_first} more" }
      </button>
    }
  </div>
}
