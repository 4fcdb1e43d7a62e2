// A small canvas with one fish on it. It has no label, since words always go beside it.
import browser
import ./fish { Kind }
import ./picture/from_the_side

const length = 400
const breadth = 224

fn draw(canvas: HTMLCanvasElement, kind: Kind) {
  pen = canvas.get_context("2d") else return
  pen.translate(canvas.width / 2, canvas.height / 2)
  pen.scale(length, length)
  from_the_side.draw(pen, kind)
}

pub view Portrait(kind: Kind) {
  <canvas
    key={kind}
    aria-hidden="true"
    width={length}
    height={breadth}
    on.mount={draw(element, kind)}
  ></canvas>
}
