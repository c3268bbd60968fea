import ./market/tools { Tools }
import ./market/wheel { Wheel }

view Page() {
  <main class="light" style.width="24rem"><Wheel/><Tools/></main>
}
