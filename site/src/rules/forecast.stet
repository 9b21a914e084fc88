// What the rings that are on the water will do, if nobody throws again. The page shows this, and
// the computer's players choose their throws by it.
import ./grid { Cell, distance }
import ./pond { Capture, Leaf, Pond }
import ./rings { Ring, ring_life, strength }
import ./stones { Side }

// How many rings of each side are under a cell on one turn.
pub data Swell { gold: Int, violet: Int }

pub fn Swell.net(self) -> Int { @gold - @violet }
pub fn Swell.is_calm(self) -> Bool { @gold == 0 and @violet == 0 }

// A leaf's future. `swells` starts with the turn that's being played, and goes on until every ring
// has faded.
pub data Outlook { leaf: Leaf, swells: List<Swell>, capture: Capture? }

fn arriving(rings: [Ring], side: Side, cell: Cell, ahead: Int) -> Int {
  rings.count(ring => {
    reach = distance(ring.center, cell)
    ring.side == side and reach - ring.radius == ahead and reach <= ring_life
  })
}

pub fn swell_at(pond: Pond, cell: Cell, ahead: Int) -> Swell {
  Swell {
    gold: arriving(pond.rings, :gold, cell, ahead),
    violet: arriving(pond.rings, :violet, cell, ahead),
  }
}

// Who will have the leaf after this many turns. The first wave that's strong enough takes it.
fn capture_within(pond: Pond, leaf: Leaf, turns: Int) -> Capture? {
  if turns <= 0 { return leaf.capture }
  if capture_within(pond, leaf, turns - 1) is some(earlier) { return earlier }
  side = try leaf.lifted_by(swell_at(pond, leaf.cell, turns).net())
  Capture { side, turn: pond.turn + turns }
}

// There's an outlook for every leaf, in the pond's order, including those that have been won.
pub fn forecast(pond: Pond) -> List<Outlook> {
  claim result.size == pond.leaves.size
  claim every i, outlook in result { outlook.leaf == pond.leaves[i] and outlook.swells.size == 6 }

  pond.leaves.map(leaf => Outlook {
    leaf,
    swells: List.filled_by(ring_life, i => swell_at(pond, leaf.cell, i + 1)),
    capture: capture_within(pond, leaf, ring_life),
  })
}

pub data Meeting { leaf: Leaf, side: Side, turn: Int }

// Whether the same side still gets this leaf in another schedule, on any turn.
pub fn Meeting.is_kept_in(self, meetings: [Meeting]) -> Bool {
  meetings.any(other => other.leaf == @leaf and other.side == @side)
}

// The captures that are still to come, soonest first.
pub fn schedule(outlooks: [Outlook]) -> List<Meeting> {
  claim every meeting: Meeting {
    spec capture = Capture { side: meeting.side, turn: meeting.turn }
    spec is_forecast = any outlook in outlooks {
      outlook.leaf == meeting.leaf and outlook.capture == capture
    }

    result.has(meeting) == (is_forecast and meeting.leaf.capture is none)
  }

  claim every i in 1..result.size { result[i - 1].turn <= result[i].turn }

  outlooks.filter_map(outlook => outlook.meeting()).sorted_by(meeting => meeting.turn)
}

fn Outlook.meeting(self) -> Meeting? {
  capture = try @capture
  if @leaf.is_afloat() {
    Meeting { leaf: @leaf, side: capture.side, turn: capture.turn }
  } else {
    none
  }
}

// Every figure in the forecast, and every capture, is just what comes of letting the turns pass.
pub proof fn forecast_comes_true(pond: Pond, index: Int, ahead: Int) {
  require 0 <= index < pond.leaves.size and 1 <= ahead <= 6

  spec outlook = forecast(pond)[index]
  spec cell = pond.leaves[index].cell
  claim outlook.leaf == pond.leaves[index]
  claim outlook.swells[ahead - 1].gold == strength(pond.after(ahead).rings, :gold, cell)
  claim outlook.swells[ahead - 1].violet == strength(pond.after(ahead).rings, :violet, cell)
  claim outlook.capture == pond.after(6).leaves[index].capture

  rings_arrive(pond, :gold, cell, ahead, 0)
  rings_arrive(pond, :violet, cell, ahead, 0)
  captures_happen(pond, index, 6)
}

// A leaf for which the forecast has no capture stays afloat on every turn that it covers.
pub proof fn no_surprise(pond: Pond, index: Int, turns: Int) {
  require 0 <= index < pond.leaves.size and 0 <= turns <= 6
  claim if forecast(pond)[index].capture is none { pond.after(turns).leaves[index].capture is none }

  captures_happen(pond, index, turns)
}

pub proof fn fading_rings_lift_nothing(pond: Pond) {
  require every ring in pond.rings { ring.radius == 6 }
  claim every outlook in forecast(pond) { outlook.capture == outlook.leaf.capture }

  prove every leaf in pond.leaves {
    every turns in 0..=6 { capture_within(pond, leaf, turns) == leaf.capture }
  }
}

proof fn rings_arrive(pond: Pond, side: Side, cell: Cell, passed: Int, left: Int) {
  require passed >= 0 and left >= 0 and passed + left <= ring_life
  claim arriving(pond.after(passed).rings, side, cell, left)
    == arriving(pond.rings, side, cell, passed + left)

  if passed > 0 { rings_arrive(pond, side, cell, passed - 1, left + 1) }
}

proof fn captures_happen(pond: Pond, index: Int, turns: Int) {
  require 0 <= index < pond.leaves.size and 0 <= turns <= ring_life

  spec leaf = pond.leaves[index]
  spec later = pond.after(turns)
  claim later.turn == pond.turn + turns and later.leaves.size == pond.leaves.size
  claim later.leaves[index] == Leaf { ..leaf, capture: capture_within(pond, leaf, turns) }

  if turns > 0 {
    captures_happen(pond, index, turns - 1)
    rings_arrive(pond, :gold, leaf.cell, turns, 0)
    rings_arrive(pond, :violet, leaf.cell, turns, 0)
    prove strength(later.rings, :gold, leaf.cell) == arriving(later.rings, :gold, leaf.cell, 0)
    prove strength(later.rings, :violet, leaf.cell) == arriving(later.rings, :violet, leaf.cell, 0)
  }
}
