// The settings that belong to the whole page.
import ../rules/themes { Theme, Typeface }
import ../state/project

pub view PageStyle() {
  <div class="swatches" role="group" aria-label="Colors">
    for theme in Theme.all {
      <button
        class="plain swatch"
        aria-label={theme.label}
        data-tip={theme.label}
        aria-pressed={theme == project.design.theme}
        style.--first={theme.accent}
        style.--second={theme.glow}
        on.click={project.change(it => it.theme = theme)}
      ></button>
    }
  </div>
  <div class="segmented choices" role="group" aria-label="Lettering">
    for typeface in Typeface.all {
      <button
        aria-pressed={typeface == project.design.typeface}
        on.click={project.change(it => it.typeface = typeface)}
      >
        {typeface.label}
      </button>
    }
  </div>
  <label>
    <span class="hint">"Title in the browser's tab"</span>
    <input
      data-words=""
      value={project.design.title}
      on.input={project.change(it => it.title = value, gesture: "title")}
    />
  </label>
}
