/* The plate is half as wide again as it's high, and shouldn't outgrow the window. */
.easel { --gap: 0.9rem; justify-self: center; width: min(100%, max(36rem, (100dvh - 21.5rem) * 1.45)) }
.hint { margin: 0; text-align: center }

/* The table of conditions takes whatever height the checks leave. */
@media (width >= 78rem) { .margin { display: flex; flex-direction: column; max-height: calc(100dvh - 6.2rem) } }
