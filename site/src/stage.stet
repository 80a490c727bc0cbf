// The canvas, and the loop that moves the room on and paints it.
import browser
import ./camera { Camera }
import ./paint/scene
import ./rules/room { Room }

var camera = Camera { width: 1280.0, height: 700.0 }
var room = Room(540.0)

live lit_count = @room.lit_count()

fn animate(canvas: HTMLCanvasElement) {
  pen = canvas.get_context("2d", alpha: false) else return
  var last_frame = await Window.next_frame()
  measure(canvas)
  @room = Room(@camera.table_half_width())
  loop {
    now = await Window.next_frame()
    measure(canvas)

    // A hidden tab gets no frames, so a long gap counts as a short one.
    _ = @room.advance((now - last_frame).clamp(1.0, 100.0) / 1000.0)
    last_frame = now
    scene.paint(pen, @camera, @room)
  }
}

fn measure(canvas: HTMLCanvasElement) {
  @camera = Camera {
    width: F64(max(canvas.client_width, 1)),
    height: F64(max(canvas.client_height, 1)),
  }
}

pub view Stage() {
  <canvas
    role="img"
    aria-label="A row of candles, with {@lit_count} of {@room.candles.size} lit"
    on.mount={await animate(element)}
  ></canvas>
}
