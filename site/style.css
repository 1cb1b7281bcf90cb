@import "stet/look";
@import "./styles/page.css";
@import "./styles/board.css";
@import "./styles/toolbar.css";
@import "./styles/caption.css";
@import "./styles/map.css";
@import "./styles/marks.css";
@import "./styles/days.css";
@import "./styles/panels.css";
@import "./styles/circle_cards.css";
@import "./styles/seasons.css";
@import "./styles/guide.css";
@import "./styles/narrow.css";
@import "./styles/short.css";
@import "./styles/contrast.css";

@palette { color: #9c4423; gray: warm }

:root {
  --font-heading: "Iowan Old Style", "Palatino Linotype", Palatino, Georgia, serif;
  --radius: 10px;
  --coffee: #3d2417;
  --paper: #f8f0e1;
  --sheet: #fffbf2;
  --well: #f1e8d6;
  --rule: #e5d6bb;
  --faint: #c2ab85;
  --brew: #5a3119;

  /* The red of a refusal, which lonely cups and a lost season share. */
  --refusal: #a5352a;

  /* The map's width over its height, with the sky, as src/art/layout.stet has them. */
  --map-shape: 896 / 660;
}

@media (prefers-color-scheme: dark) {
  :root {
    --paper: #1f1712;
    --sheet: #2c211a;
    --well: #3a2d23;
    --rule: #493a2e;
    --faint: #7d6850;
    --brew: #d9a066;
  }
}

/* Each hour has its color, on the map and everywhere else. */
[data-hour=morning] { --hour: #d63f6c; --on-hour: #fff }
[data-hour=noon] { --hour: #f0ab00; --on-hour: var(--coffee) }
[data-hour=afternoon] { --hour: #0a8577; --on-hour: #fff }
[data-hour=evening] { --hour: #4a48c0; --on-hour: #fff }
