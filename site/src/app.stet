import widgets/tooltips
import ./views/assign { Assign }

view Page() {
  <div class="app">
    <header>
      <img src="/wheel.svg" alt="" width="32" height="32"/>
      <h1>"Steering Wheel Button Map"</h1>
    </header>
    <main><Assign/></main>
    <tooltips.Tooltips/>
  </div>
}
