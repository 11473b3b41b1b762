// The canvas that shows the heat in the concrete.
import browser
import ../rules/slab { Slab }
import ./heat_image { height, width }

pub view HeatMap(slab: Slab) {
  task paint_when_changed {
    restart on slab

    await next_draw()
    paint(slab)
  }

  <canvas
    id="heat"
    width={2 * width}
    height={height}
    role="img"
    aria-label="Temperatures in the cross-section"
  ></canvas>
}

fn paint(slab: Slab) {
  canvas = document.element("canvas#heat")
  pen = canvas.get_context("2d") else return
  pen.put_image_data(ImageData(heat_image.pixels(slab), width, height), width, 0)

  // The left half is the mirror image of the right.
  pen.set_transform(-1, 0, 0, 1, width, 0)
  pen.draw_image(canvas, width, 0, width, height, 0, 0, width, height)
}
