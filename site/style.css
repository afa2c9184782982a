@import "stet/look";

@palette { color: #d2401f }

body { overflow: hidden; background: #0d0914 }
canvas { position: fixed; inset: 0; width: 100%; height: 100%; touch-action: none; cursor: crosshair }
