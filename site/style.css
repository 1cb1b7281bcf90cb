@import "stet/look";
@import "./styles/page.css";
@import "./styles/map.css";

@palette { color: #9c4423; gray: warm }

:root {
  --font-heading: "Iowan Old Style", "Palatino Linotype", Palatino, Georgia, serif;
  --radius: 10px;
  --paper: light-dark(#f8f0e1, #1f1712);
  --sheet: light-dark(#fffbf2, #2c211a);
  --rule: light-dark(#e5d6bb, #493a2e);
  --coffee: #3d2417;
}
