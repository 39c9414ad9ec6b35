// A page that reads a fiber's reflectometer trace, and says which pole to drive to.
import icons { Icon }
import uploads
import widgets/dialog
import widgets/tabs
import widgets/toasts
import ./job
import ./views/close_up { CloseUp }
import ./views/event_table { EventTable }
import ./views/pole_table { PoleTable }
import ./views/poles_dialog { PolesDialog }
import ./views/primer { Primer }
import ./views/route_settings { RouteSettings }
import ./views/scope { Scope }
import ./views/share_menu { ShareMenu }
import ./views/story { Story }
import ./views/summary { Summary }
import ./views/trace_dialog { TraceDialog }

var is_pasting_poles = false

view Page() {
  <div
    on.paste={
      if not event.in_text_field and not @is_pasting_poles and event.text.has('\n') {
        trace_dialog.open(text: event.text)
      }
    }
  >
    <uploads.DropZone
      class="page"
      on.files={if value.first() is some(file) { trace_dialog.open_file(file) }}
    >
      <main>
        <Masthead/>
        <Job/>
        <Primer/>
      </main>
    </uploads.DropZone>
    <TraceDialog/>
    if @is_pasting_poles { <PolesDialog on.close={@is_pasting_poles = false}/> }
    <dialog.ConfirmDialog/>
    <toasts.ToastList/>
  </div>
}

view Masthead() {
  <header class="masthead">
    <h1><Icon name={icons.activity}/>"Fiber Cable Fault Trace"</h1>
    <div class="row">
      <ShareMenu/>
      <button class="primary" on.click={trace_dialog.open()}>
        <Icon name={icons.clipboard_paste}/>"Paste a trace"
      </button>
    </div>
  </header>
}

view Job() {
  <tabs.Tabs
    id="jobs"
    aria-label="Traces"
    items={job.sources}
    selected={job.source}
    on.select={if value != job.source { job.open(value) }}
  >
    view label(source) {
      if source is :sample(sample) { {sample.title} } else { "Your trace" }
    }
  </tabs.Tabs>
  <tabs.Panel id="jobs" class="job">
    <Story/>
    <Summary on.import_poles={@is_pasting_poles = true}/>
    <Scope/>
    <div class="findings"><EventTable/><CloseUp/></div>
    <div class="findings">
      <PoleTable on.import_poles={@is_pasting_poles = true}/><RouteSettings key={job.opened_count}/>
    </div>
  </tabs.Panel>
}
