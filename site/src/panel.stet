// The controls and figures beside the picture.
import icons { Icon }
import ./specimens { Specimen }
import ./studio

pub view Panel() {
  <aside class="panel">
    <hgroup>
      <h1>"Arteries for a Shape"</h1>
      <p>"Each patch of tissue joins the tree wherever that takes the least blood."</p>
    </hgroup>
    <Specimens/>
    <Figures/>
  </aside>
}

view Specimens() {
  <section>
    <h2>"Start from"</h2>
    <div class="choices">
      for specimen in Specimen.all {
        <button on.click={studio.send(:load(specimen))}>{specimen.title}</button>
      }
    </div>
    <button on.click={studio.send(:regrow)}><Icon name={icons.sprout}/>"Regrow"</button>
  </section>
}

view Figures() {
  totals = studio.totals

  <dl class="figures">
    <div><dt>"Tissue fed"</dt><dd>"{totals.percent_fed}%"</dd></div>
    <div><dt>"Branches"</dt><dd>{totals.branches.with_commas()}</dd></div>
    <div><dt>"Flow"</dt><dd>"{totals.flow.to_fixed(1)} mL/min"</dd></div>
    <div><dt>"Blood held"</dt><dd>"{totals.microliters.to_fixed(1)} µL"</dd></div>
  </dl>
}
