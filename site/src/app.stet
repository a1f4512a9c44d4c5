// The page's frame, and the choice of screen.
import icons { Icon }
import ./screens/road_screen { RoadScreen }

view Page() {
  <div class="shell">
    <header>
      <a class="brand" href="/"><Icon name={icons.trees}/>"Forest Roads"</a>
    </header>
    <main class="screen"><RoadScreen/></main>
  </div>
}
