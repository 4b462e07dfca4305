/* The table of conditions takes whatever height the checks leave. */
@media (width >= 78rem) { .margin { display: flex; flex-direction: column; max-height: calc(100dvh - 6.2rem) } }
