.wells { container-type: inline-size }
.well { position: relative; display: flex; flex-direction: column-reverse; aspect-ratio: 1; margin: 8%; overflow: hidden; border: 1px solid var(--input); border-radius: 50%; background: var(--hollow) }
.well.unused { opacity: 0.3 }
.well.edge { border-style: dashed; background-image: repeating-linear-gradient(135deg, color-mix(in srgb, var(--muted-foreground) 50%, transparent) 0 2px, transparent 2px 6px) }
.well.target { border-color: var(--plastic); outline: max(2px, 0.5cqw) solid var(--ring) }
.wells:has(.target) .well:not(.target, .unused) { opacity: 0.55 }
.band { flex: none; background-color: light-dark(#b5d3e7, #4d677a); opacity: 0.65 }
span { position: absolute; inset: 0; display: grid; place-items: center; font-size: max(0.6rem, 2cqw); font-weight: 600 }
