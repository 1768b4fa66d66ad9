import ./board { Board }
import ./scene { Scene }
import ./setup

view Page() {
  <main class="dark"><Board scene={Scene(setup.opening(0))}/></main>
}
