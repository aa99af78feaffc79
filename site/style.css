@import "stet/look";
@import "./press.css";

@palette { color: #b8402e; gray: warm }

:root {
  --font-heading: "Iowan Old Style", "Palatino Linotype", Palatino, Charter, Georgia, serif;
  --radius: 6px;
}

.brand { font-family: var(--font-heading); font-size: 1.1rem }
.brand img { width: 1.6rem; height: 1.6rem; border-radius: 3px }
.me a { color: inherit; text-decoration: none; --gap: 0.5rem }

.sign-in { width: 100%; max-width: 24rem; margin-inline: auto }
.signed-out { visibility: hidden }
.sign-in-again { width: 26rem; border: 0; background: none; box-shadow: none }
.sign-in-again[open] { display: grid; gap: 1rem }
.sign-in-again > .row { order: -1 }
.sign-in-again::backdrop { background: var(--background) }
fieldset[name=code] { display: contents }

/* Small things that several screens use. */
.back { display: inline-flex; gap: 0.3rem; align-items: center; color: var(--muted-foreground); text-decoration: none }
.back:hover { color: var(--primary-text) }
.eyebrow { color: var(--muted-foreground); font-size: 0.8rem; letter-spacing: 0.08em; text-transform: uppercase }
.slim { width: 100%; max-width: 28rem; margin-inline: auto }
.notice { width: 100%; max-width: 28rem; margin-inline: auto; padding: 2rem; text-align: center }

/* A whole tile follows the link in its heading. */
.tile { position: relative }
.tile h3 a { color: inherit; text-decoration: none }
.tile h3 a::after { content: ""; position: absolute; inset: 0 }
.tile:hover h3 a { color: var(--primary-text) }

/* A wall of prints. One that's on the press has its target pinned to a corner. */
.wall { display: grid; grid-template-columns: repeat(auto-fill, minmax(min(10.5rem, 40%), 1fr)); gap: 1.75rem 1.5rem; padding: 0; list-style: none }
.wall li { display: grid; gap: 0.15rem; align-content: start; margin: 0; overflow-wrap: anywhere }
.wall h3 { margin-top: 0.7rem; font: 600 1.1rem/1.25 var(--font-heading) }
.wall .badge { justify-self: start; max-width: 100%; margin-top: 0.25rem; white-space: normal }
.mount { position: relative }
.mount .sheet + .sheet { position: absolute; inset: auto -3% -3% auto; width: 42%; padding: 2%; rotate: 3deg }

.clubs { display: grid; grid-template-columns: minmax(0, 1fr) 18rem; gap: 1.5rem; align-items: start }
.clubs ul { display: grid; grid-template-columns: repeat(auto-fill, minmax(15rem, 1fr)); gap: 1rem; padding: 0; list-style: none }
.clubs li { display: grid; gap: 0.4rem; align-content: start; justify-items: start; margin: 0; overflow-wrap: anywhere }
.clubs h3 { font: 600 1.2rem/1.25 var(--font-heading) }

.with-sidebar { display: grid; grid-template-columns: minmax(0, 1fr) 19rem; gap: 3rem; align-items: start }
.with-sidebar > * { gap: 2rem }
.relay { display: grid; gap: 0.5rem; padding: 0; list-style: none }
.relay li { margin: 0 }
.member-row { display: flex; flex: 1; gap: 0.6rem; align-items: center; min-width: 0 }
.member { display: grid; flex: 1; line-height: 1.25; overflow-wrap: anywhere }

@media (width < 52rem) {
  .clubs, .with-sidebar { grid-template-columns: minmax(0, 1fr); gap: 1.5rem }
}
