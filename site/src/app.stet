import icons { Icon }
import ./state/desk
import ./views/timeline { Timeline }

view Page() {
  <div class="dark app">
    <TopBar/>
    <main>
      <Timeline/>
    </main>
  </div>
}

view TopBar() {
  <header class="top-bar">
    <h1><Icon name={icons.clapperboard}/>"Placing the Ad Breaks"</h1>
    <p class="episode">
      <strong>{desk.project.sources.title}</strong>
      <span>"{desk.rate.timecode(desk.episode.length)} at {desk.rate.label}"</span>
    </p>
  </header>
}
