// A line about the trace that's open, and what can be done with it.
import icons { Icon }
import widgets/dialog
import ../job

pub view Story() {
  <div class="story">
    match job.source {
      :sample(sample) => {
        <p>{sample.story}</p>
        if sample is :mystery {
          <button class="small" on.click={job.new_mystery()}>
            <Icon name={icons.dices}/>"Another mystery"
          </button>
        }
      }
      :own => {
        <p>"{job.own_name}, with {job.trace.levels.size.with_commas()} points."</p>
        <button class="small ghost" on.click={await forget()}>
          <Icon name={icons.trash_2}/>"Forget this trace"
        </button>
      }
    }
  </div>
}

fn forget() {
  detail = "It will be removed from this browser. Your poles will stay."
  if await dialog.confirm(
    "Forget this trace?",
    detail: detail,
    accept: "Forget it",
    is_destructive: true,
  ) {
    job.forget_own()
  }
}
