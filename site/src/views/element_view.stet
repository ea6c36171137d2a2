import ../export/elements { Element }

pub view ElementView(element: Element) {
  match element {
    :group(class, children) => <div class={class}>
      for i, child in children key i { <ElementView element={child}/> }
    </div>
    :heading(:page, text) => <h1>{text}</h1>
    :heading(:section, text) => <h2>{text}</h2>
    :heading(:item, text) => <h3>{text}</h3>
    :paragraph(class, text) => <p class={class}>{text}</p>
    :quotation(text) => <blockquote>{text}</blockquote>
    :list(lines) => <ul>
      for i, line in lines key i { <li>{line}</li> }
    </ul>
    // allow(a11y): A link has no address here, so that a click on it stays in the editor.
    :link(class, text, _) => <a class={class}>{text}</a>
    :image(address, description) => <img src={address} alt={description}/>
    :drawing(class, view_box, shapes) => <svg class={class} viewBox={view_box} aria-hidden="true">
      for i, shape in shapes key i { <path class={shape.class} d={shape.path}/> }
    </svg>
  }
}
