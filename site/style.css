@import "stet/look";
@import "./styles/page.css";
@import "./styles/map.css";
@import "./styles/marks.css";

@palette { color: #9c4423; gray: warm }

:root {
  --font-heading: "Iowan Old Style", "Palatino Linotype", Palatino, Georgia, serif;
  --radius: 10px;
  --paper: light-dark(#f8f0e1, #1f1712);
  --sheet: light-dark(#fffbf2, #2c211a);
  --rule: light-dark(#e5d6bb, #493a2e);
  --coffee: #3d2417;
}

/* Each hour has its color, on the map and everywhere else. */
[data-hour=morning] { --hour: #d63f6c; --on-hour: #fff }
[data-hour=noon] { --hour: #f0ab00; --on-hour: var(--coffee) }
[data-hour=afternoon] { --hour: #0a8577; --on-hour: #fff }
[data-hour=evening] { --hour: #4a48c0; --on-hour: #fff }
