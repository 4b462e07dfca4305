.wells { container-type: inline-size; cursor: crosshair; outline: none; touch-action: none }
.well { position: relative; border-radius: 22% }
.well.repeat { background: color-mix(in srgb, var(--ring) 30%, transparent) }
.well.touched { background: color-mix(in srgb, var(--ring) 60%, transparent) }
.wells:focus-visible .well[aria-selected=true] { outline: 2px solid var(--foreground); outline-offset: -1px }

.line { display: grid; place-items: center; width: 100%; height: 100%; min-height: 0; border-radius: 0.4rem; cursor: pointer }
.line:hover { background: var(--accent); color: var(--foreground) }

.flag { position: absolute; top: 0; right: 0; display: grid; place-items: center; width: 32%;  aspect-ratio: 1; border-radius: 50%; background: #ffb627; box-shadow: 0 0 0 1.5px var(--plastic); color: #3b2500; font-size: 2cqw; font-weight: 800; line-height: 1 }
