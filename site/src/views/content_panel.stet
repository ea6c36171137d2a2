// The inspector's fields for a block's words.
import icons { Icon }
import uploads
import widgets/combobox
import ../rules/blocks { Block, Item, Picture, Tone }
import ../rules/dead_links { Place }
import ../rules/symbols { Symbol }
import ../rules/wording { ItemKind }
import ../state/pictures
import ../state/project
import ../state/writing { change, type_in }
import ./icon_button { IconButton }

pub view ContentPanel(block: Block) {
  id = block.id
  content = block.content

  <div class="content">
    <p class="hint">"Content is shared, so a change here shows at every width."</p>
    <div class="segmented choices" role="group" aria-label="Background">
      for tone in Tone.all {
        <button aria-pressed={tone == content.tone} on.click={change(id, it => it.tone = tone)}>
          {tone.label}
        </button>
      }
    </div>
    <Paragraph
      label={wording.heading(block.kind)}
      text={content.heading}
      on.write={type_in(id, it => it.heading = value)}
    />
    if wording.has_text(block.kind) {
      <Paragraph label="Text" text={content.text} on.write={type_in(id, it => it.text = value)}/>
    }
    if wording.has_button(block.kind) {
      <Line label="Button" text={content.button} on.write={type_in(id, it => it.button = value)}/>
      <Link
        label="Button's link"
        block={block}
        place={:button}
        on.write={type_in(id, it => it.link = value)}
      />
    }
    if block.kind == :banner { <PictureFields id={id} picture={content.picture}/> }
    if wording.item_kind(block.kind) is some(kind) {
      for i, item in content.items key i {
        <ItemFields block={block} kind={kind} i={i} item={item}/>
      }
      <button on.click={change(id, it => it.items.push(Item { title: "New {kind.name}" }))}>
        <Icon name={icons.plus}/>"Add a {kind.name}"
      </button>
    }
  </div>
}

view PictureFields(id: Int, picture: Picture?) {
  <uploads.DropZone class="drop" on.files={for file in value { pictures.choose(id, file) }}>
    <uploads.FileButton
      accept="image/jpeg,image/png,image/webp"
      multiple={false}
      aria-busy={pictures.choose.running}
      on.files={for file in value { pictures.choose(id, file) }}
    >
      <Icon name={icons.image}/>"Choose a picture"
    </uploads.FileButton>
    <p class="hint">"or drop one here"</p>
  </uploads.DropZone>
  if picture is some(chosen) {
    <Line
      label="What the picture shows"
      text={chosen.description}
      on.write={type_in(id, it => it.picture = Picture { ..chosen, description: value })}
    />
    <button on.click={change(id, it => it.picture = none)}>"Remove the picture"</button>
  }
}

view ItemFields(block: Block, kind: ItemKind, i: Size, item: Item) {
  id = block.id
  name = "{kind.noun} {i + 1}"

  <div class="item" role="group" aria-label={name}>
    <header>
      <h3 class="caption">{name}</h3>
      <IconButton
        label="Move {name} up"
        icon={icons.arrow_up}
        disabled={i == 0}
        on.click={change(id, it => it.items.swap(i - 1, i))}
      />
      // The next item takes this one's place, so a double click would remove that too.
      <IconButton
        label="Remove {name}"
        icon={icons.x}
        on.click={if event.click_count < 2 { change(id, it => _ = it.items.remove(i)) }}
      />
    </header>
    if kind == :feature {
      <Symbols chosen={item.symbol} on.choose={change(id, it => it.items[i].symbol = value)}/>
    }
    <Line
      label={kind.title}
      text={item.title}
      on.write={type_in(id, it => it.items[i].title = value)}
    />
    if kind.detail is some(label) {
      <Line
        label={label}
        text={item.detail}
        on.write={type_in(id, it => it.items[i].detail = value)}
      />
    }
    if kind == :link {
      <Link
        label={kind.text}
        block={block}
        place={:menu(i)}
        on.write={type_in(id, it => it.items[i].text = value)}
      />
    } else {
      <Paragraph
        label={kind.text}
        text={item.text}
        on.write={type_in(id, it => it.items[i].text = value)}
      />
    }
  </div>
}

view Symbols(chosen: Symbol, on.choose: Symbol) {
  <div class="segmented choices" role="group" aria-label="Symbol">
    for symbol in Symbol.all {
      <button
        aria-label={symbol.label}
        aria-pressed={symbol == chosen}
        on.click={on.choose(symbol)}
      >
        <svg class="glyph" viewBox="0 0 24 24" aria-hidden="true"><path d={symbol.path}/></svg>
      </button>
    }
  </div>
}

view Line(label: Str, text: Text, on.write: Text) {
  <label>{label}<input data-words="" value={text} on.input={on.write(value)}/></label>
}

view Paragraph(label: Str, text: Text, on.write: Text) {
  <label>{label}<textarea data-words="" value={text} on.input={on.write(value)}></textarea></label>
}

view Link(label: Str, block: Block, place: Place, on.write: Text) {
  live anchors = project.design.blocks.map(it => "#{it.anchor()}")
  text = place.address(block)

  <div class="link-field">
    <span aria-hidden="true">{label}</span>
    <combobox.Combobox
      id="address-{place.id(block)}"
      aria-label={label}
      data-words=""
      placeholder="example.com, or # for a block"
      text={text}
      options={@anchors.filter(anchor => anchor.contains(text))}
      no_options=""
      on.input={on.write(value)}
      on.pick={on.write(value)}
    >
      view row(anchor) { {anchor} }
    </combobox.Combobox>
    if dead_links.reason(project.design, block, place) is some(reason) {
      <p class="hint problem">{reason.describe(project.design)}</p>
    }
  </div>
}
