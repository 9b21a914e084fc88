// Shows turns that have already been played and saved. Stopping partway loses nothing.
import ../paint/scene { Scene, scene_of }
import ../paint/timing { Beat, beats_of }
import ../rules/record { Turn }
import ./sound

pub var beat: Beat? = none

var began = Clock.monotonic()

pub action show(turns: List<Turn>) {
  restart if running

  for next in turns.flat_map(beats_of) {
    @beat = next
    @began = Clock.monotonic()
    sound.accompany(next)
    await sleep(next.length())
  }

  @beat = none
}

pub fn stop() { show([]) }

pub fn scene_now() -> Scene? {
  current = try @beat
  progress = F64((Clock.monotonic() - @began).ms()) / F64(current.length().ms())
  scene_of(current, min(progress, 1.0))
}
