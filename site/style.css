@import "stet/look";

/* The green of a wet-waste bin. */
@palette { color: #1f7a4d; gray: warm }

/* Collectors read this on a phone, outdoors. */
:root { --font-size: 16px; --font-heading: Georgia, "Noto Serif", serif }

/* The top bar drops words as it narrows. On a phone the nav leaves it, which makes room again. */
.shell > header > .row { --gap: 0; flex-wrap: nowrap }
.brand { white-space: nowrap }
.user-name { max-width: 8rem; overflow: hidden; text-overflow: ellipsis }
@media (width < 84rem) { .shell :is(.language, .user-name) { display: none } }
@media (48rem <= width < 72rem) { .shell > header > nav svg { display: none } }
@media (48rem <= width < 61rem) { .brand span { display: none } }

/* A row's dialog would otherwise be laid out like its cell. */
td dialog { text-align: start; white-space: normal }

.short-form { max-width: 26rem }
label [role=combobox] { width: 100% }

.sign-in { width: 100%; max-width: 24rem; margin-inline: auto }
.signed-out { visibility: hidden }
.sign-in-again { width: 26rem; border: 0; background: none; box-shadow: none }
.sign-in-again[open] { display: grid; gap: 1rem }
.sign-in-again > .row { order: -1 }
.sign-in-again::backdrop { background: var(--background) }

/* A chart's legend. Each chart draws its own samples. */
figcaption { display: flex; flex-wrap: wrap; gap: 0.25rem 1.25rem; justify-content: center; margin-top: 0.75rem }
.key { display: flex; gap: 0.4rem; align-items: center; font-size: 0.85rem; color: var(--muted-foreground) }
.key::before { content: ""; width: 1.25rem; box-sizing: border-box }
