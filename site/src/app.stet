// Plans what to do with the pieces that were cut before a wardrobe's design changed.
import icons { Icon }
import site
import widgets/tooltips
import ./state
import ./views/plan_screen { PlanScreen }

const config = site.Config { base: "./" }

view Page() {
  <div class="app">
    <header class="top-bar">
      <strong class="product"><Icon name={icons.crop}/>"Parts Salvage"</strong>
      <span class="job-title">{state.job.title}</span>
    </header>
    <main><PlanScreen/></main>
    <tooltips.Tooltips/>
  </div>
}
