import widgets/tabs
import ./views/chart { Chart }
import ./views/style_tabs { StyleTabs }

view Page() {
  <main class="app">
    <h1>"Fluid Text Zoom Check"</h1>
    <StyleTabs/>
    <tabs.Panel id="styles">
      <section class="panel"><Chart/></section>
    </tabs.Panel>
  </main>
}
