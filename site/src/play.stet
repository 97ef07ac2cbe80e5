// The state of the page, and everything that the player can do to it.
import ./air { ticks_per_second }
import ./band { Band, Friend }
import ./coach { Outcome }
import ./control { Control }
import ./firefly { Firefly }
import ./instrument { Instrument, Sound }
import ./layout { Layout, layout_for }
import ./mix { mix_of }
import ./ribbons { Trail, ticks_per_sample }
import ./tune_book
import ./vector { Vector }

// A hidden tab gets no frames, so a longer gap than this isn't made up for.
const longest_frame_ms = 100.0

pub var band = Band(:tube(:short))
pub var control = Control()
pub var outcome: Outcome? = none
pub var firefly = Firefly {}
pub var trail = Trail()
pub var ticks_since_sample = 0
pub var layout = window_layout()
pub var is_hidden = false

pub live instrument = @band.player.whirl.instrument
pub live mix = mix_of(@band, @layout)

// Whether letting go now would hand the swing over.
pub live is_ready = @control.is_swinging() and @band.can_hand_over()

// The sound that the firefly leads her to, if her instrument can do a tune's due step.
pub live wanted: Sound? = tune_book.due?.sound_on(@instrument)

task run {
  var last_frame = await Window.next_frame(), ticks_due = 0.0
  loop {
    now = await Window.next_frame()
    ticks_due += min(now - last_frame, longest_frame_ms) * F64(ticks_per_second) / 1000.0
    last_frame = now
    ticks = ticks_due.floor().to_int_clamped()
    ticks_due -= F64(ticks)
    for ticks_left in reverse 1..=ticks { tick(F64(ticks_left) + ticks_due) }
  }
}

fn tick(ticks_left: F64) {
  @control.tick(@instrument, ticks_left)
  before = @band.player.whirl
  @band.tick(@control.target())
  tune_book.hear_tick(before, @band.player.whirl)
  @firefly.tick(@band.player, @wanted)
  @ticks_since_sample = (@ticks_since_sample + 1) % ticks_per_sample
  if @ticks_since_sample == 0 { @trail.add(@mix) }
}

fn window_layout() -> Layout {
  (width, height) = Window.size()
  layout_for(width, height)
}

task follow_window {
  loop {
    await Window.wait_for(["resize"])
    @layout = window_layout()
  }
}

task follow_visibility {
  loop {
    await Window.wait_for(["visibilitychange"])
    @is_hidden = not Window.is_visible()
    if @is_hidden { tune_book.restart_timings() }
  }
}

// A button that's let go in another window is never reported. Losing the focus offers nothing.
task drop_on_blur {
  claim never uses Band.hand_over

  loop {
    await Window.wait_for(["blur"])
    if @control.press is some(press) { drop(press.pointer_id) }
  }
}

// Choosing the one that she's already swinging leaves it swinging.
pub fn pick_up(chosen: Instrument) {
  if chosen != @instrument { @band.pick_up(chosen) }
}

pub fn speed_up() { @control.speed_up() }
pub fn slow_down() { @control.slow_down() }

pub fn stop(friend: Friend) {
  @band.stop(friend)
  @outcome = none
}

pub fn hush() {
  for friend in Friend.all { stop(friend) }
}

pub fn offer() {
  friend = @band.hand_over() catch refusal {
    announce(:refused(refusal))
    return
  }

  @control.stop_keys()
  sound = @band.kept_by(friend) else panic("a friend keeps what she takes")
  announce(:taken(friend, sound))
  tune_book.hear_handover(sound)
}

action announce(latest: Outcome) {
  restart if running

  @outcome = latest
  await sleep(3s)
  @outcome = none
}

// `pixel` is where the pointer is in the window, and `place` is where that is in the picture.
pub fn grab(pointer_id: Int, pixel: Vector, place: Vector) {
  @control.grab(pointer_id, pixel, place)
}

pub fn drag(pointer_id: Int, pixel: Vector, place: Vector) {
  @control.drag(pointer_id, pixel, place)
}

// Lifting the pointer after a drag offers the swing to a friend, if it's sounding.
pub fn let_go(pointer_id: Int) {
  claim before offer() { Control.lift returned true }

  if @control.lift(pointer_id) and @band.player.whirl.sound() is not none { offer() }
}

// A gesture that the browser cuts short offers nothing.
pub fn drop(pointer_id: Int) {
  claim never uses Band.hand_over

  _ = @control.lift(pointer_id)
}
