import icons { Drawing, Icon }

// `label` is both its tooltip and its name for a screen reader.
pub view IconButton(label: Str, icon: Drawing, ...button) {
  <button type="button" class="ghost icon small" aria-label={label} data-tip={label} ...>
    <Icon name={icon}/>
  </button>
}
