// The page: it steps the world, and draws it on each frame.
import browser
import gpu
import graphics
import icons { Icon }
import widgets/toasts
import widgets/tooltips
import ./address
import ./cards { Cards }
import ./controls
import ./draw { draw }
import ./focus
import ./input
import ./life/events { Event }
import ./life/migration { Mode }
import ./report { Report }
import ./result { Result }
import ./strength_bar { StrengthBar }
import ./voice
import ./world { World }

var screen: HTMLCanvasElement? = none
var has_gpu: Bool? = none
var latest = Report {}
var mode = address.mode()

// Each visit has its own migration, unless the address names one.
var seed = address.seed() else random_seed()
var restarts = 0

fn random_seed() -> Int { Random.below(1_000_000) }

// A browser may take its GPU away, as after a long sleep, and then have none for a while.
task find_gpu {
  loop {
    @has_gpu = await gpu.start()
    if @has_gpu == true {
      await gpu.lost()
      @has_gpu = none
    }

    await sleep(2s)
  }
}

// The world keeps nothing on the GPU, so it just waits while there's none.
task play {
  run while @screen is some(canvas)
  restart on @restarts

  var world = World(@seed, mode: @mode)
  var last_frame = await Window.next_frame()
  loop {
    now = await Window.next_frame()

    // A hidden tab gets no frames, so the gap is limited.
    seconds = F32(min(now - last_frame, 250.0) / 1000.0)
    last_frame = now
    if @has_gpu != true { continue }
    graphics.resize_to_display(canvas, most_pixels: 2_400_000)
    world.camera.resize(F32(max(canvas.width, 1)) / F32(max(canvas.height, 1)))
    input.apply(edit world, seconds)
    world.run(seconds * controls.pace)
    draw(world, canvas)
    show_report(report.of(world.migration))
    announce(world.take_events())
  }
}

fn show_report(take next: Report) {
  if next.outcome is not none and @latest.outcome is none { make_way_for_result() }
  @latest = next
}

// The result takes the pointer and the keys, so the picture may never hear them let go. It takes
// the place of notices too, which would lie over it.
fn make_way_for_result() {
  input.forget_presses()
  clear_notices()
}

// Only its own button takes a toast away early.
action clear_notices() {
  queue if running

  for dismiss in document.query_selector_all(".toast button") { await dismiss.click() }
}

// Sounds go on once there's a result, but notices don't.
fn announce(events: [Event]) {
  for event in events {
    voice.play(event)
    if @latest.outcome is none and report.notice(event) is some(text) { toasts.show(text) }
  }
}

fn start_over() {
  @restarts += 1
  @latest.outcome = none
  controls.reset_pace()
  input.forget_presses()
  input.reset_camera()
}

fn start_new_season() {
  last = copy @seed
  while @seed == last { @seed = random_seed() }
  address.update_seed(@seed)
  start_over()
}

table goal(mode: Mode) -> Str {
  :season  => "Get seven pods to open water before freeze-up. Press the ice to part the floes."
  :endless => "Get the pods to open water. Press the ice inside a dotted arc to part the floes."
}

view Page() {
  <main
    class="dark"
    on.keydown={
      focus.notice_key(event)
      controls.press(event)
    }
    on.pointerdown={
      focus.notice_pointer()
      input.press_anywhere(event)
    }
  >
    <Picture/>
    <header class="masthead">
      <hgroup>
        <h1>"One Breath to the Next"</h1>
        <p>{goal(@mode)}</p>
      </hgroup>
      <div class="season">
        if @latest.outcome is some(outcome) {
          <Result outcome={outcome} on.try_again={start_over()} on.new_season={start_new_season()}/>
        }
        if @latest.clock is some(clock) {
          <p class="clock" role="timer" aria-label="Time until freeze-up">
            <Icon name={icons.snowflake}/>
            <strong>{clock}</strong>
          </p>
        }
      </div>
      <p class="tally"><strong>{@latest.tally}</strong>" reached open water"</p>
      <controls.Toolbar mode={@mode}/>
    </header>
    <div class="foot">
      if input.has_used_finger { <StrengthBar strength={@latest.strength}/> }
      <Cards pods={@latest.pods}/>
    </div>
    <focus.Ring/>
    if @has_gpu == false { <p class="no-gpu">"This page needs WebGPU."</p> }
    <toasts.ToastList/>
    <tooltips.Tooltips/>
  </main>
}

view Picture() {
  <canvas
    role="img"
    tabindex="0"
    autofocus={@latest.outcome is none}
    aria-label="A frozen sound seen from above, where belugas swim from one breathing hole to the next. The arrow keys move your hand, and Enter pushes the floes apart."
    on.mount={@screen = element}
    on.pointerdown={input.press(event)}
    on.pointermove={input.move(event)}
    on.pointerup={input.lift(event)}
    on.pointercancel={input.cancel(event)}
    on.pointerleave={input.withdraw_hand()}
    on.focus={focus.enter_picture()}
    on.blur={
      focus.leave_picture()
      input.withdraw_hand()
    }
    on.wheel={input.turn_wheel(event)}
    on.contextmenu={event.prevent_default()}
    on.keydown={input.key_down(event)}
    on.keyup={
      focus.release_on_picture(event)
      input.key_up(event)
    }
  ></canvas>
}
