// Keeps the chart where it is in the window through a press. The press may change the height of the
// picture's panel, which is above the chart or else sets how far the page scrolls.
import page
import ../observatory
import ../rules/game { TargetId }

// The page is scrolled to make up the difference. Where it can't go far enough, it's given this
// much more room above the chart, or this height to scroll through. Both are in pixels.
pub var headroom = 0.0
pub var least_height = 0.0

fn top_of(selector: Str) -> F64 {
  page.rect(selector)?.y else panic("it's drawn wherever the chart is")
}

// Call it just before the change.
pub action hold_chart() {
  skip if running

  // The Workshop has the sky view without the chart.
  before = page.rect("#chart")?.y else return
  await next_draw()
  drift = top_of("#chart") - before
  if drift == 0.0 { return }

  // A page scrolls by whole pixels, so the headroom takes up the fraction too.
  scrolled = -top_of("html")
  wanted = scrolled + drift - @headroom
  top = max(wanted.ceil(), 0.0)
  @headroom = top - wanted
  @least_height = top + F64(Window.size().1) - (scrolled + top_of(".tonight"))
  Window.scroll("html", 0, top.to_int() else panic("a page's height is a number"))
}

pub fn show(id: TargetId) {
  hold_chart()
  observatory.select(id)
}

// The extra room suits one night at one width. A phone's height changes as it's scrolled.
task give_room_back {
  restart on observatory.game.seed, observatory.game.night

  loop {
    @headroom = 0.0
    @least_height = 0.0
    width = Window.size().0
    while Window.size().0 == width { await Window.wait_for(["resize"]) }
  }
}
