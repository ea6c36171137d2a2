// One setting in the inspector: its control, where its value came from, and how it flows.
import icons { Icon }
import ../rules/cramped { Excess }
import ../rules/kinds { Slot }
import ../rules/origins
import ../state/overrides
import ../state/project
import ../state/refusals
import ../state/typing
import ../state/workspace
import ./breakpoint_bar { DeviceIcon }
import ./pixel_field { PixelField }
import ./track { Track }

// `excesses` has all of the block's cramped settings at this breakpoint.
pub view SettingRow(slot: Slot, excesses: List<Excess>) {
  live current = project.cascade.value(slot, workspace.at)
  live source = project.cascade.source(slot, workspace.at)
  live origin = origins.of(project.cascade, slot, workspace.at)

  <div
    class="setting at-{@source}"
    id="setting-{slot.setting.name}"
    role="group"
    aria-label="{slot.setting.label} setting"
    tabindex="-1"
  >
    <div class="title">
      <b>{slot.setting.label}</b>
      <span class="origin" class.own={@origin is :own} class.default={@origin is :default}>
        {@origin.describe(project.cascade)}
      </span>
      if @origin is :own | :repeated(_) { <ClearButton slot={slot}/> }
      <UseOnAllButton slot={slot}/>
    </div>
    if slot.setting.measure == :pixels {
      <Slider slot={slot} current={@current} key={workspace.at}/>
    } else {
      <Choices slot={slot} current={@current}/>
    }
    <Stream slot={slot}/>
    if excesses.find_where(it => it.setting == slot.setting) is some(rank) {
      <Warning slot={slot} limit={excesses[rank].limit} is_first={rank == 0}/>
    }
    if @origin is :repeated(_) {
      <p class="hint">"This override changes nothing for now, so the export leaves it out."</p>
    }
  </div>
}

// Only the first has a button, since mending it may raise the limits of the others.
view Warning(slot: Slot, limit: Int, is_first: Bool) {
  live width = cramped.test_width(project.cascade, workspace.at)
  live most = slot.setting.describe(limit)

  // A typed number could take this button away before its click, so the field keeps the focus
  // until then.
  fn set_to(offered: Int) {
    await typing.send_and_leave_field()
    overrides.set(slot, offered)
    Window.focus("setting-{slot.setting.name}")
  }

  <div class="cramped">
    <Icon name={icons.triangle_alert}/>
    <p>"Cramped at {@width}px. The limit is {@most}."</p>
    if is_first {
      <button
        class="small"
        aria-label="Set to {@most}: {slot.setting.label}"
        on.mousedown={event.prevent_default()}
        on.click={await set_to(limit)}
      >
        "Set to {@most}"
      </button>
    }
  </div>
}

view ClearButton(slot: Slot) {
  live inherited = project.cascade.inherited(slot, workspace.at)

  <button
    class="ghost icon small clear"
    aria-label="Clear {slot.setting.label}"
    data-tip="Clear, and go back to {slot.setting.describe(@inherited)}"
    on.click={overrides.clear([slot])}
  >
    <Icon name={icons.rotate_ccw}/>
  </button>
}

view UseOnAllButton(slot: Slot) {
  <button
    class="ghost icon small use-on-all"
    aria-label="Use on all blocks: {slot.setting.label}"
    data-tip="Use on all blocks"
    on.click={
      await typing.send_and_keep_focus()
      if not refusals.was_refused { overrides.use_on_all_blocks(slot) }
    }
  >
    <Icon name={icons.paint_roller}/>
  </button>
}

view Slider(slot: Slot, current: Int) {
  <div class="slider">
    <Track slot={slot} current={current}/>
    <PixelField
      class="amount"
      label="{slot.setting.label} in pixels"
      current={current}
      on.send={overrides.set(slot, value)}
    />
  </div>
}

view Choices(slot: Slot, current: Int) {
  <div class="segmented choices">
    for choice in slot.setting.least..=slot.most() {
      <button
        aria-label="{slot.setting.label}: {slot.setting.describe(choice)}"
        aria-pressed={choice == current}
        on.click={overrides.set(slot, choice)}
      >
        {slot.setting.describe(choice)}
      </button>
    }
  </div>
}

// The value at every breakpoint, each in the color of the one that it came from.
view Stream(slot: Slot) {
  <div class="stream">
    for at, breakpoint in project.cascade.breakpoints key at {
      source = project.cascade.source(slot, at)
      text = slot.setting.describe(project.cascade.value(slot, at))
      origin = origins.of(project.cascade, slot, at).describe(project.cascade)
      <button
        class="plain reach at-{source}"
        class.inherited={source != at}
        tabindex="-1"
        aria-label="{slot.setting.label} on {breakpoint.name}: {text}"
        aria-current={at == workspace.at}
        data-tip="{breakpoint.name} · {origin}"
        on.click={workspace.go_to(at)}
      >
        <DeviceIcon at={at}/><span>{text}</span>
      </button>
    }
  </div>
}
