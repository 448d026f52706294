@import "stet/look";
@import "./styles/layout.css";
@import "./styles/chart.css";
@import "./styles/cab.css";
@import "./styles/notes.css";
@import "./styles/drive.css";

@palette { color: #1f4e8c; gray: cool }

/* Each color means one thing, wherever it's used. */
:root {
  --paper: light-dark(#f4f1ea, #12161c);
  --sheet: light-dark(#fffefb, #1a2029);
  --rule: light-dark(#e2ddd2, #2c3440);
  --ink: light-dark(#1c2430, #e9edf2);
  --faint: light-dark(#636a75, #9aa5b4);
  --ceiling: light-dark(#c98a00, #f2bd42);
  --power: light-dark(#1f5fbf, #6ba8ff);
  --coast: light-dark(#0c8a6a, #3fd0a6);
  --brake: light-dark(#7a3fb0, #c398f5);
  --fault: light-dark(#d2281e, #ff6f61);
  --restriction: #ffe01a;
  --secondary: light-dark(#eeeae1, #252c37);
  --font-size: 15px;
}
