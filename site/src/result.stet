// The season's result. It opens by itself, and can be closed and brought back.
import widgets/dialog
import ./focus
import ./life/outcome { Outcome }
import ./report

pub view Result(outcome: Outcome, on.try_again, on.new_season) {
  var is_open = true

  <button class="small primary" on.click={@is_open = true}>"Result"</button>
  if @is_open {
    <Summary
      outcome={outcome}
      on.close={@is_open = false}
      on.try_again={on.try_again()}
      on.new_season={on.new_season()}
    />
  }
}

// The player may be pressing the ice as this appears. So a press outside it does nothing, the focus
// starts on no button, and a click counts only if its press began in here.
view Summary(outcome: Outcome, on.close, on.try_again, on.new_season) {
  var was_pressed = false

  // A click that a key makes has no count.
  fn is_meant(click: PointerEvent) -> Bool { @was_pressed or click.click_count == 0 }

  <dialog.AlertDialog
    class="result"
    aria-label="Result"
    on.pointerdown={
      focus.notice_pointer()
      @was_pressed = true
    }
    on.close={on.close()}
  >
    <h2 tabindex="-1" autofocus>{report.headline(outcome)}</h2>
    if report.time_to_spare(outcome) is some(text) { <p class="spare">{text}</p> }
    <ol>
      for pod in outcome.pods key pod.name {
        <li class.safe={pod.fate == :reached_sea}>
          <span><strong>"{pod.name} pod"</strong>", {pod.whales} whales: "</span>
          <span class="fate">{report.fate(pod.fate)}</span>
        </li>
      }
    </ol>
    <footer>
      <button on.click={if is_meant(event) { on.close() }}>
        "Watch"
      </button>
      <button on.click={if is_meant(event) { on.new_season() }}>
        "New season"
      </button>
      <button class="primary" on.click={if is_meant(event) { on.try_again() }}>
        "Try again"
      </button>
    </footer>
  </dialog.AlertDialog>
}
