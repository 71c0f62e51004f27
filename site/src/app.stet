// The frame of the page.
import site
import ./matcher { Matcher }
import ./sidebar { Preview }
import ./timeline { Timeline }

const config = site.Config { base: "./" }

view Page() {
  <div class="studio">
    <header><h1>"Order Status Icon Morpher"</h1></header>
    <div class="desk">
      <main><Matcher/></main>
      <aside><Preview/></aside>
    </div>
    <Timeline/>
  </div>
}
