// A canvas that shows a target as it looks at some clarity.
import browser
import worker
import ../art/darkroom { Darkroom }
import ../art/labels
import ../art/new_star { NewStar }
import ../art/painter { Order }
import ../art/plate { Mark, Plate }
import ../observatory
import ../rules/supernova { Supernova }
import ../rules/target { Target }

pub const full_width = 600

var darkroom = Frozen.of(Darkroom())

// Painting is slow, so each plate is kept until there's a new sky.
var plates = Map<Order, Frozen<Plate>>()

live sky = observatory.game.seed

task forget_old_plates {
  restart on @sky

  @plates = Map()
}

fn plate_of(target: Target, width: Int) -> Frozen<Plate>? { @plates.get(Order(target, width)) }

pub fn is_painted(target: Target, width: Int) -> Bool { plate_of(target, width) is not none }

// Where the features are in a target's large picture. There are none until it has been painted.
pub fn marks_of(target: Target) -> List<Mark> { plate_of(target, full_width)?.marks else [] }

// Where a supernova is, which is the same at every width.
pub fn mark_of_supernova(target: Target, width: Int, first_night: Int) -> Mark? {
  plate = try plate_of(target, width)
  new_star.locate(plate, labels.for_features(target, plate.marks), first_night)
}

// The sky may be replaced while one of its plates is being painted.
data Job { order: Order, sky: u32 }

action prepare(job: Job) {
  skip if running for job

  order = job.order
  if @plates.has(order) { return }
  painted = await worker.run(() => painter.paint(order)) else painter.paint(order)
  if job.sky == @sky { @plates[order] = Frozen.of(painted) }
}

fn show(canvas: HTMLCanvasElement, plate: Plate, clarity: F64) {
  pen = canvas.get_context("2d") else return

  // A smaller picture's pixels each gather more light, so they have less grain.
  smoothing = max(F64(full_width) / F64(plate.width), 1.0).sqrt()
  pixels = Uint8ClampedArray(@darkroom.develop(plate, clarity * smoothing))
  pen.put_image_data(ImageData(pixels, plate.width, plate.height), 0, 0)
}

pub view Photo(target: Target, clarity: F64, width: Int, supernova: Supernova? = none, ...canvas) {
  var surface: HTMLCanvasElement? = none
  live is_ready = is_painted(target, width)
  live star = supernova.map(it => NewStar(it))
  live first_night = supernova?.first_night
  live star_mark = if @first_night is some(night) {
    mark_of_supernova(target, width, night)
  } else {
    none
  }

  task develop {
    restart on @surface is none, @is_ready, @sky, Order(target, width), clarity, @star

    canvas = @surface else return
    if clarity > 0.0 { prepare(Job { order: Order(target, width), sky: @sky }) }

    // With no light, or until the plate is ready, there's only static.
    match plate_of(target, width) {
      some(plate) => if @star is some(star) and @star_mark is some(mark) {
        var lit: Plate = copy plate
        star.paint(edit lit, mark)
        show(canvas, lit, clarity)
      } else {
        show(canvas, plate, clarity)
      }
      none => show(canvas, Plate(width), 0.0)
    }
  }

  <canvas width={width} height={width * 3 / 4} on.mount={@surface = element} ...></canvas>
}
