@import "stet/look";

@palette { color: #b8402e; gray: warm }

:root {
  --font-heading: "Iowan Old Style", "Palatino Linotype", Palatino, Charter, Georgia, serif;
  --radius: 6px;
}

.brand { font-family: var(--font-heading); font-size: 1.1rem }
.brand img { width: 1.6rem; height: 1.6rem; border-radius: 3px }
.me a { color: inherit; text-decoration: none; --gap: 0.5rem }

.sign-in { width: 100%; max-width: 24rem; margin-inline: auto }
.signed-out { visibility: hidden }
.sign-in-again { width: 26rem; border: 0; background: none; box-shadow: none }
.sign-in-again[open] { display: grid; gap: 1rem }
.sign-in-again > .row { order: -1 }
.sign-in-again::backdrop { background: var(--background) }
fieldset[name=code] { display: contents }
