// A page that's been flicked glides on, and a finger that lands on it only means to stop it. The
// browser sends no click for that touch, but a handler of pointers has to ask here.
import browser

// A page that hasn't moved for this many milliseconds is at rest, whether or not the browser says
// so.
const resting_time = 150.0

// Whether the browser took the last touch, to scroll with. Any other scroll isn't a glide.
var is_flicked = false
var last_moved: F64? = none

task watch_scrolling {
  window.on_pointercancel(_ => @is_flicked = true)
  window.on_pointerup(_ => @is_flicked = false)
  window.on_scroll(_ => if @is_flicked { @last_moved = window.performance.now() }, capture: true)
  window.on_scrollend(_ => @last_moved = none, capture: true)
  await sleep(forever)
}

pub fn is_under_way(time: F64) -> Bool { @last_moved is some(last) and time - last < resting_time }
