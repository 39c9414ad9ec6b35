// The pulse's width, which trades sharpness for reach.
import ../job
import ../rules/samples

pub view Pulses() {
  if job.source is :own {
    <label class="pulses">
      <span class="muted">"Pulse in ns"</span>
      // A guess is only the placeholder, so entering that same width is a change too.
      <input
        inputmode="numeric"
        placeholder={if job.trace.is_pulse_guessed { "{job.trace.pulse}?" } else { "" }}
        value={job.trace.known_pulse()}
        on.change={if value is some(pulse) { job.set_pulse(pulse) }}
      />
    </label>
  } else {
    <div class="pulses">
      <span class="muted">"Pulse"</span>
      <div class="segmented" role="group" aria-label="Pulse width">
        for pulse in samples.pulses {
          <button
            class="small"
            aria-pressed={pulse == job.trace.pulse}
            on.click={job.set_pulse(pulse)}
          >
            "{pulse} ns"
          </button>
        }
      </div>
    </div>
  }
}
