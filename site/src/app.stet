// The frame of the page.
import site
import ./art { Thumbnail }
import ./player
import ./rules/picture
import ./studio
import ./timeline { Timeline }

const config = site.Config { base: "./" }

view Page() {
  <div class="studio">
    <header><h1>"Order Status Icon Morpher"</h1></header>
    <main class="stage"><Thumbnail fills={picture.of_frame(studio.film, player.phase)}/></main>
    <Timeline/>
  </div>
}
