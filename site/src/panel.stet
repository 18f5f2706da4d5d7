// The controls and figures beside the picture.
import icons { Icon }
import ./brush { Level }
import ./download
import ./gpu_search
import ./growth/growth { Pace }
import ./inbox
import ./legend { Legend }
import ./readout
import ./specimens { Specimen }
import ./tools { Tool }

pub view Panel() {
  <aside class="panel">
    <div class="controls">
      <hgroup>
        <h1>"Arteries for a Shape"</h1>
        <p>"Each patch of tissue joins the tree wherever that takes the least blood."</p>
      </hgroup>
      <Tools/>
      <Paces/>
      <Specimens/>
      <Legend/>
    </div>
    <div class="results">
      <Figures/>
      <button on.click={download.request()}><Icon name={icons.download}/>"Save as SVG"</button>
    </div>
  </aside>
}

view Tools() {
  <section>
    <h2>"Tools"</h2>
    <div class="tools">
      for tool in Tool.all {
        <button
          aria-pressed={tools.held == tool}
          data-tip={tool.title}
          data-tip-keys={tool.shortcut}
          on.click={tools.pick(tool)}
        >
          <Icon name={tool.icon()}/>
          {tool.title}
        </button>
      }
    </div>
    if tools.held == :hunger { <Levels/> }
    <p class="hint">{tools.held.hint}</p>
    <label class="brush-size">
      "Brush size"
      <input
        type="range"
        min="4"
        max="32"
        disabled={tools.brush is none}
        value={tools.radius}
        on.input={tools.set_radius(value)}
      />
    </label>
  </section>
}

view Levels() {
  <div class="choices" role="group" aria-label="Level of hunger">
    for level in Level.all {
      <button aria-pressed={tools.level == level} on.click={tools.set_level(level)}>
        {level.title}
      </button>
    }
  </div>
}

view Paces() {
  <section>
    <h2>"Growth"</h2>
    <div class="choices">
      for pace in Pace.all {
        <button
          aria-pressed={inbox.pacing.pace() == pace}
          disabled={gpu_search.state == :missing}
          on.click={inbox.send(:set_pace(pace))}
        >
          {pace.title}
        </button>
      }
    </div>
    <div class="actions">
      <button
        data-tip="Grow a new tree in the same tissue"
        data-tip-keys="R"
        disabled={gpu_search.state == :missing}
        on.click={inbox.send(:regrow(none))}
      >
        <Icon name={icons.sprout}/>
        "Regrow"
      </button>
      <button
        disabled={gpu_search.state == :missing or not readout.can_undo}
        on.click={inbox.send(:undo)}
      >
        <Icon name={icons.undo_2}/>
        "Undo"
      </button>
    </div>
  </section>
}

// There's nothing to do on a blank sheet but paint.
fn load(specimen: Specimen) {
  inbox.send(:load(specimen))
  if specimen == :blank { tools.pick(:tissue) }
}

view Specimens() {
  <section>
    <h2>"Start from"</h2>
    <div class="choices">
      for specimen in Specimen.all {
        <button disabled={gpu_search.state == :missing} on.click={load(specimen)}>
          {specimen.title}
        </button>
      }
    </div>
  </section>
}

view Figures() {
  totals = readout.totals

  <dl class="figures">
    <div><dt>"Tissue fed"</dt><dd>"{totals.percent_fed}%"</dd></div>
    <div><dt>"Branches"</dt><dd>{totals.branches.with_commas()}</dd></div>
    <div><dt>"Flow"</dt><dd>"{totals.flow.to_fixed(1)} mL/min"</dd></div>
    <div><dt>"Blood held"</dt><dd>"{totals.microliters.to_fixed(1)} µL"</dd></div>
  </dl>
}
