@import "stet/look";

@palette { color: #f2b441; gray: cool }

main { position: fixed; inset: 0; overflow: hidden; }

.lake { display: block; width: 100%; height: 100%; touch-action: none; cursor: crosshair; }
