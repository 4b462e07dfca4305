.wells { cursor: crosshair; outline: none; touch-action: none }
.well { position: relative; border-radius: 50% }
.well.repeat { background: color-mix(in srgb, var(--foreground) 70%, transparent) }
.well.touched { background: var(--ring) }
.wells:focus-visible .well[aria-selected=true] { outline: 2px solid var(--foreground); outline-offset: -1px }

.line { display: grid; place-items: center; width: 100%; height: 100%; min-height: 0; border-radius: 0.4rem; cursor: pointer }
.line:hover { background: var(--accent); color: var(--foreground) }
