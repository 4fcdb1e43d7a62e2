// A small canvas with one fish on it. It has no label, since words always go beside it.
import browser
import math { pi }
import ./fish { Kind }
import ./picture/coats { coat_of }
import ./picture/from_the_side

const length = 400

fn draw(canvas: HTMLCanvasElement, kind: Kind, is_upright: Bool) {
  pen = canvas.get_context("2d") else return
  pen.translate(canvas.width / 2, canvas.height / 2)
  if is_upright { pen.rotate(-pi / 2.0) }
  pen.scale(length, length)
  from_the_side.draw(pen, kind)
}

pub view Portrait(kind: Kind, is_upright: Bool = false) {
  // This leaves room for the fins.
  breadth = (F64(length) * (coat_of(kind).girth + 0.07) * 2.0).to_int_clamped()

  <canvas
    key={kind}
    aria-hidden="true"
    width={if is_upright { breadth } else { length }}
    height={if is_upright { length } else { breadth }}
    on.mount={draw(element, kind, is_upright)}
  ></canvas>
}
