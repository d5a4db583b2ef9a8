@import "stet/look";
@import "./styles/page.css";
@import "./styles/controls.css";
@import "./styles/drawings.css";
@import "./styles/sheet.css";
@import "./styles/editor.css";
@import "./styles/narrow.css";

@palette { color: #1c5d7a; gray: warm }

:root {
  --radius: 8px;
  --font-size: 15px;

  --paper: light-dark(#f3f0e9, #14181b);
  --panel: light-dark(#fffefb, #1d2327);
  --bar: #16303d;
  --ink: light-dark(#1e2b32, #e6ebed);
  --good: light-dark(#17734a, #62d39c);
  --good-wash: light-dark(#e2f2e8, #17332a);
  --bad: light-dark(#c22f22, #ff8f83);
  --bad-wash: light-dark(#fde8e3, #40211f);
}

/* Whatever passes or fails takes its colors from these two. */
:root { --tone: var(--good); --wash: var(--good-wash) }
.fails { --tone: var(--bad); --wash: var(--bad-wash) }

.kind-box_20 { --paint: #e0a030 }
.kind-tank_20 { --paint: #7fb2a6 }
.kind-bulk_30 { --paint: #9a7bb5 }
.kind-box_40 { --paint: #d9784a }
.kind-high_cube_40 { --paint: #529bd0 }
.kind-reefer_45 { --paint: #e9edee }
