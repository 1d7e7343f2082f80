@import "stet/look";
@import "./styles/frame.css";
@import "./styles/board.css";
@import "./styles/inspector.css";
@import "./styles/dialogs.css";
@import "./styles/phone.css";

@palette { color: #5b4bdb; gray: neutral }

:root {
  --font-size: 14px;
  --radius: 8px;
  --mono: ui-monospace, "SF Mono", "Cascadia Mono", Menlo, "DejaVu Sans Mono", monospace;
}

/* An event keeps its color all the way down the bench. */
.color-0 { --hue: 255 }
.color-1 { --hue: 60 }
.color-2 { --hue: 305 }
.color-3 { --hue: 160 }
.color-4 { --hue: 355 }
.color-5 { --hue: 205 }
.color-6 { --hue: 100 }
.color-7 { --hue: 280 }
.color-8 { --hue: 25 }

[class*="color-"] {
  --strong: light-dark(oklch(0.58 0.16 var(--hue)), oklch(0.76 0.14 var(--hue)));
  --soft: light-dark(oklch(0.89 0.085 var(--hue)), oklch(0.42 0.1 var(--hue)));
  --ink: light-dark(oklch(0.3 0.09 var(--hue)), oklch(0.96 0.03 var(--hue)));
}
