// A page that reads a fiber's reflectometer trace, and says which pole to drive to.
import icons { Icon }
import widgets/tabs
import ./job
import ./rules/samples { Sample }
import ./views/close_up { CloseUp }
import ./views/event_table { EventTable }
import ./views/scope { Scope }
import ./views/summary { Summary }

view Page() {
  <main>
    <header class="masthead">
      <h1><Icon name={icons.activity}/>"Fiber Cable Fault Trace"</h1>
    </header>
    <tabs.Tabs
      id="jobs"
      aria-label="Traces"
      items={Sample.all}
      selected={job.sample}
      on.select={job.open(value)}
    >
      view label(sample) { {sample.title} }
    </tabs.Tabs>
    <tabs.Panel id="jobs" class="job">
      <Story/>
      <Summary/>
      <Scope/>
      <div class="findings"><EventTable/><CloseUp/></div>
    </tabs.Panel>
  </main>
}

view Story() {
  <div class="story">
    <p>{job.sample.story}</p>
    if job.sample is :mystery {
      <button class="small" on.click={job.new_mystery()}>
        <Icon name={icons.dices}/>"Another mystery"
      </button>
    }
  </div>
}
