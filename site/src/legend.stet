// The list of labels, where they're renamed and removed.
import icons { Icon }
import widgets/shortcuts
import ./gpu_search
import ./inbox
import ./readout
import ./report { Entry }
import ./rules/labels { Number }
import ./tints

pub fn name_field(number: Number) -> HtmlName { "label-{number}" }

pub view Legend() {
  <section tabindex="-1">
    <h2>"Territories"</h2>
    if readout.legend.is_empty() {
      <p class="no-labels">"None yet. Press a vessel with Label."</p>
    } else {
      <ul class="legend">
        for entry in readout.legend key entry.label.number { <Row entry={entry}/> }
      </ul>
    }
  </section>
}

view Row(entry: Entry) {
  // What she has typed and not yet set. The figures can change under it as the tree grows.
  var typed: Text? = none

  // With no GPU it couldn't be set, and the list has to give the name that the label has.
  task drop_typing {
    run while gpu_search.state == :missing

    @typed = none
  }

  fn set_name() {
    if @typed.take() is some(name) { inbox.send(:rename(entry.label.number, name)) }
  }

  fn press(event: KeyEvent) {
    if event.key == "Enter" { set_name() }
    if event.key == "Escape" { @typed = none }

    // With no typing to take back, this is the page's Undo, as it is everywhere else.
    if @typed is none and shortcuts.keys_of(event) == "mod+z" {
      event.prevent_default()
      inbox.send(:undo)
    }
  }

  number = entry.label.number

  <li>
    <span class="swatch" style.background-color={tints.of(number)}></span>
    <input
      id={name_field(number)}
      aria-label="Name of label {number}"
      autocomplete="off"
      spellcheck="false"
      disabled={gpu_search.state == :missing}
      value={@typed else entry.label.name}
      on.input={@typed = value}
      on.keydown={press(event)}
      on.blur={set_name()}
    />
    <span class="flow-rate">{entry.flow}</span>
    <span class="share">{entry.share}</span>
    <button
      aria-label="Remove label {number}"
      disabled={gpu_search.state == :missing}
      on.click={inbox.send(:unlabel(number))}
    >
      <Icon name={icons.x}/>
    </button>
  </li>
}
