// The edits to make to the sample, so that every setting of every kind of block is tried.
const common = ["Visibility", "Top and bottom", "Sides", "Heading size", "Text size"];
const gridded = [...common, "Columns", "Gap", "Alignment"];

export const blocks = [
  { name: "Navigation", settings: [...common, "Gap", "Links"] },
  { name: "Banner", settings: [...gridded, "Picture", "Order"] },
  { name: "Feature row", settings: gridded },
  { name: "Numbers", settings: gridded },
  { name: "Quotations", settings: gridded },
  { name: "Pricing", settings: gridded },
  { name: "Call to action", settings: [...common, "Alignment"] },
  { name: "Footer", settings: [...common, "Gap", "Alignment", "Links"] },
];

export const breakpoints = [
  { name: "Desktop", widths: [1024] },
  { name: "Tablet", widths: [1023, 640] },
  { name: "Phone", widths: [639] },
];

// A round gives some settings a value at each breakpoint. Those that hide things come last.
export const rounds = [
  {
    "Visibility": ["Shown", "Shown", "Shown"],
    "Links": ["Shown", "Shown", "Shown"],
    "Columns": [4, 1, 3],
    "Gap": [41, 22, 6],
    "Top and bottom": [101, 47, 0],
    "Sides": [70, 31, 11],
    "Heading size": [50, 37, 21],
    "Text size": [23, 19, 13],
    "Alignment": ["Right", "Center", "Left"],
    "Order": ["Picture first", "Words first", "Picture first"],
  },
  { "Columns": [1, 2, 2], "Gap": [9, 9, 30], "Alignment": ["Left", "Right", "Center"] },
  { "Picture": ["Shown", "Hidden", "Shown"], "Links": ["Hidden", "Shown", "Hidden"] },
  { "Visibility": ["Hidden", "Shown", "Hidden"] },
];

// The settings that a round gives this block at a breakpoint, with their values.
export function edits(round, block, at) {
  return block.settings.filter(setting => setting in round).map(setting => {
    const value = round[setting][at];
    return [setting, block.name === "Banner" && setting === "Columns" ? Math.min(value, 2) : value];
  });
}
