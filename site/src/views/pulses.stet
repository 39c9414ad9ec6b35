// The pulse's width, which trades sharpness for reach.
import ../job
import ../rules/samples

pub view Pulses() {
  if job.source is :own {
    <label class="pulses">
      <span class="muted">"Pulse in ns"</span>
      <input inputmode="numeric" value={job.trace.pulse} on.change={job.set_pulse(value)}/>
    </label>
  } else {
    <div class="pulses">
      <span class="muted">"Pulse"</span>
      <div class="segmented" role="group" aria-label="Pulse width">
        for pulse in samples.pulses {
          <button
            class="small"
            aria-pressed={pulse == job.trace.pulse}
            on.click={job.set_pulse(pulse)}
          >
            "{pulse} ns"
          </button>
        }
      </div>
    </div>
  }
}
