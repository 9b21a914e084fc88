// The canvas.
import browser
import ../paint/picture { paint }
import ../rules/deal

fn animate(canvas: HTMLCanvasElement) {
  game = deal.duel(Random.below(1_000_000))
  loop {
    now = await Window.next_frame()
    paint(canvas, game.pond, now / 1000.0)
  }
}

pub view Board() {
  <canvas role="img" aria-label="The pond" on.mount={await animate(element)}></canvas>
}
