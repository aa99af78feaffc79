@import "stet/look";
@import "./press.css";

@palette { color: #b8402e; gray: warm }

:root {
  --font-heading: "Iowan Old Style", "Palatino Linotype", Palatino, Charter, Georgia, serif;
  --radius: 6px;
}

.brand { font-family: var(--font-heading); font-size: 1.1rem }
.brand img { width: 1.6rem; height: 1.6rem; border-radius: 3px }
.me a { color: inherit; text-decoration: none; --gap: 0.5rem }

.sign-in { width: 100%; max-width: 24rem; margin-inline: auto }
.signed-out { visibility: hidden }
.sign-in-again { width: 26rem; border: 0; background: none; box-shadow: none }
.sign-in-again[open] { display: grid; gap: 1rem }
.sign-in-again > .row { order: -1 }
.sign-in-again::backdrop { background: var(--background) }
fieldset[name=code] { display: contents }

/* Small things that several screens use. */
.back { display: inline-flex; gap: 0.3rem; align-items: center; color: var(--muted-foreground); text-decoration: none }
.back:hover { color: var(--primary-text) }
.eyebrow { color: var(--muted-foreground); font-size: 0.8rem; letter-spacing: 0.08em; text-transform: uppercase }
.notice { width: 100%; max-width: 28rem; margin-inline: auto; padding: 2rem; text-align: center }

/* A whole tile follows the link in its heading. */
.tile { position: relative }
.tile h3 a { color: inherit; text-decoration: none }
.tile h3 a::after { content: ""; position: absolute; inset: 0 }
.tile:hover h3 a { color: var(--primary-text) }
