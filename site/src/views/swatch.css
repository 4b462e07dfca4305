.swatch { display: inline-block; flex: none; width: 1em; height: 1em; border-radius: 50%; vertical-align: -0.15em; print-color-adjust: exact }
.samples { background: currentColor }
.reagents { border: 0.22em solid }
.controls { background: currentColor; border-radius: 25% }
