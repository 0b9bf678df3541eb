@import "stet/look";

@palette { color: #f2c522; gray: warm }

.dish { position: relative; width: min(100%, 100dvh - 6.5rem); aspect-ratio: 1; margin-inline: auto }
.dish > * { position: absolute; inset: 0; width: 100%; height: 100% }
#mold { filter: drop-shadow(0 0 5px rgb(250 200 30 / 0.45)) }
