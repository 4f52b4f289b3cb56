import widgets/floating
import widgets/tabs
import widgets/toasts
import widgets/tooltips
import ./taps
import ./views/belt { Belt }
import ./views/braid_view { Braid, Exception, PreviewNote }
import ./views/chart_view { OpenChart }
import ./views/grip
import ./views/help { Help }
import ./views/order { Order }
import ./views/picker { Picker }
import ./views/planning
import ./views/stations { Stations }
import ./views/tally { Tally }
import ./views/tools { Tools }

view Page() {
  <main class="factory dark" on.mount={taps.listen()} on.keydown.escape={escape(event)}>
    <header>
      <h1>"Every Chocolate " <em>"Facing Forward"</em></h1>
      <p>"No sensors, no hands. Just a belt and a few slanted fences."</p>
      <Help/>
    </header>
    <Picker/>
    <tabs.Panel id="kinds" class="workshop">
      <aside><Order/><Tally/><Tools/></aside>
      <p class="swipe-note">"Scroll the belt sideways to reach the box →"</p>
      <div class="bench">
        <Belt/>
        <Stations/>
        <PreviewNote/>
        <Exception/>
        <Braid/>
        <OpenChart/>
      </div>
    </tabs.Panel>
    <toasts.ToastList/>
    <tooltips.Tooltips placement={floating.Placement { side: :top, align: :center }}/>
  </main>
}

// A key that's held down to take back a drag doesn't go on to close the chart.
fn escape(event: KeyEvent) {
  if grip.is_held { grip.cancel() } else if not event.repeat { planning.close() }
}
