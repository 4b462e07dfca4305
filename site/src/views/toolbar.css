.panel { gap: 0.6rem; padding: 0.6rem }
.segmented { display: flex; width: 100% }
.segmented button { flex: 1 }
.settings { display: flex; flex-wrap: wrap; align-items: center; gap: 0.4rem 0.8rem; min-height: 2.6rem; padding-inline: 0.4rem }
.settings span:not(.muted) { display: flex; align-items: center; gap: 0.4rem }
.settings select { width: auto }
.settings span input { width: 5.8rem }
.settings span input.fold { width: 3.2rem }

@media (width < 50rem) { .segmented button { flex-direction: column; gap: 0; height: auto; padding: 0.3rem } }
