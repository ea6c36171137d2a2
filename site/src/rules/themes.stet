// The colors and the lettering of a whole page.

pub table Theme | label: Str | accent: Literal | glow: Literal | ink: Literal | paper: Literal
    | tint: Literal {
  dawn   | "Dawn"   | "#b93d17" | "#ffc15e" | "#2b1a2f" | "#fffaf3" | "#fdeedb"
  lagoon | "Lagoon" | "#0b6b80" | "#8fe3d3" | "#0c2733" | "#f8fdfd" | "#e2f3f3"
  meadow | "Meadow" | "#356b2c" | "#dbe879" | "#17261a" | "#fbfcf5" | "#ecf2dc"
  orchid | "Orchid" | "#7a35c2" | "#ffb8d9" | "#211437" | "#fdfbff" | "#f2eafc"
  cobalt | "Cobalt" | "#2350d0" | "#a8d4ff" | "#111a33" | "#ffffff" | "#edf2fc"
}

// These are fonts that visitors already have, so an exported page needn't load any.
pub table Typeface | label: Str | family: Str {
  classic          | "Classic"  | "Charter, 'Iowan Old Style', Georgia, serif"
  modern           | "Modern"   | "Inter, 'Helvetica Neue', Arial, sans-serif"
  typed            | "Typed"    | "ui-monospace, Menlo, Consolas, monospace"
}
