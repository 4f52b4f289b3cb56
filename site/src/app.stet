import widgets/tabs
import ./views/order { Order }
import ./views/picker { Picker }

view Page() {
  <main class="factory dark">
    <header>
      <h1>"Every Chocolate " <em>"Facing Forward"</em></h1>
      <p>"No sensors, no hands. Just a belt and a few slanted fences."</p>
    </header>
    <Picker/>
    <tabs.Panel id="kinds" class="workshop">
      <aside><Order/></aside>
    </tabs.Panel>
  </main>
}
