.tube { display: flex; flex: none; align-items: end; width: 1.3rem; height: 3.4rem; overflow: hidden; border: 1.5px solid var(--input); border-top-width: 5px; border-radius: 2px 2px 50% 50% / 2px 2px 45% 45%; background: var(--hollow); print-color-adjust: exact }
.fill { width: 100%; background-color: light-dark(#b5d3e7, #4d677a); transition: height 0.3s }
