/* The list of stocks has three volumes in each row, so this stage's margin is wider. */
@media (width >= 78rem) { .stage { grid-template-columns: 15rem minmax(0, 1fr) 30rem } }
