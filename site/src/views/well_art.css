svg { display: block; width: 100%; height: auto; overflow: visible }
text { fill: var(--foreground); font-weight: 600; text-anchor: middle; dominant-baseline: central }

.hollow { fill: var(--hollow); stroke: var(--plastic-edge); stroke-width: 0.7 }
.sample, .control rect { opacity: 0.8 }
.reagent { fill: none; stroke-width: 2.4; rotate: 90deg }
.strength { font-size: 9.5px }
.control text { font-size: 15px }
.control.aside { transform: translate(12px, 12px) scale(0.6) }
