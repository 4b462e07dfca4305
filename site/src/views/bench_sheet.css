@media screen { .bench-sheet { width: 54rem; max-width: calc(100vw - 1rem) } }
@media print { button { display: none } }

h1, p { margin: 0 }
h2 { break-after: avoid }
ul, ol { columns: 20rem; margin: 0; padding: 0; font-size: 0.78rem }
li { margin: 0; padding-block: 0.15rem; break-inside: avoid }
ul { list-style: none }
.level { display: inline-block }
ol li { margin-inline-start: 2rem }
ol li::before { content: ""; display: inline-block; width: 0.8em; height: 0.8em; margin-inline-end: 0.5em; border: 1px solid }
