import ../rules/outcome { Fate, area_of, area_saved, count_with, parts_made }
import ../state
import ./plan_mark { PlanMark }
import ./words { area_text }

pub view Summary() {
  live pieces = state.job.stock.sum(batch => batch.count)
  live salvaged = @pieces - count_with(:scrap, state.stacks)

  <section class="summary" aria-label="Summary">
    <div class="verdict">
      <div class="headline">
        <h1>"{@salvaged.with_commas()} of {@pieces.with_noun("piece", "pieces")} saved"</h1>
        <p>"{parts_made(state.stacks).with_noun("part", "parts")} made"</p>
      </div>
      <div class="bar" aria-hidden="true">
        for fate in Fate.all if count_with(fate, state.stacks) > 0 {
          <span data-fate={fate} style.flex-grow="{count_with(fate, state.stacks)}"></span>
        }
      </div>
      <p class="muted">
        "They supply {area_text(area_saved(state.plan))} of the {area_text(area_of(state.plan.needs))} "
        "needed for {state.job.wardrobes.with_noun("wardrobe", "wardrobes")}."
      </p>
      <PlanMark/>
    </div>
    <dl>
      for fate in Fate.all {
        <div data-fate={fate}>
          <dt>{fate.label}</dt>
          <dd>{count_with(fate, state.stacks).with_commas()}</dd>
        </div>
      }
      <div><dt>"Still to cut"</dt><dd>{state.plan.to_cut.sum().with_commas()}</dd></div>
    </dl>
  </section>
}
