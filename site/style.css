@import "stet/look";
@import "./press.css";

@palette { color: #b8402e; gray: warm }

:root {
  --font-heading: "Iowan Old Style", "Palatino Linotype", Palatino, Charter, Georgia, serif;
  --radius: 6px;
}

main.flow > section > h2, .with-sidebar h2 { font: 600 1.3rem/1.2 var(--font-heading) }
main.flow > section:not(.stack) > h2 { margin-bottom: 1rem }
.brand { font-family: var(--font-heading); font-size: 1.1rem }
.brand img { width: 1.6rem; height: 1.6rem; border-radius: 3px }
.brand:only-child { margin-inline: 0 auto }
.me { flex-wrap: nowrap; --gap: 0.5rem }
.me .wide-only { max-width: 14rem; overflow: hidden; text-overflow: ellipsis; white-space: nowrap }
.empty { border: 1px dashed var(--border); border-radius: var(--radius) }

.sign-in { width: 100%; max-width: 24rem; margin-inline: auto }
.signed-out { visibility: hidden }
.sign-in-again { width: 26rem; border: 0; background: none; box-shadow: none }
.sign-in-again[open] { display: grid; gap: 1rem }
.sign-in-again > .row { order: -1 }
.sign-in-again::backdrop { background: var(--background) }
fieldset[name=code] { display: contents }

/* Small things that several screens use. */
.back {
  display: inline-flex;
  gap: 0.3rem;
  align-items: center;
  color: var(--muted-foreground);
  text-decoration: none;
}
.back:hover { color: var(--primary-text) }
.eyebrow {
  color: var(--muted-foreground);
  font-size: 0.8rem;
  letter-spacing: 0.08em;
  text-transform: uppercase;
}
.slim { width: 100%; max-width: 28rem; margin-inline: auto }
.notice h1 { font-size: 1.5rem }
.notice { width: 100%; max-width: 28rem; margin-inline: auto; padding: 2rem; text-align: center }

/* A name or a title can be one long word. */
h1, .back, .notice, dialog { overflow-wrap: anywhere }
dialog button { flex-basis: auto; max-width: 100%; height: auto; white-space: normal }

/* A whole tile follows the link in its heading. */
.tile { position: relative }
.tile h3 a { color: inherit; text-decoration: none }
.tile h3 a::after { content: ""; position: absolute; inset: 0 }
.tile:hover h3 a { color: var(--primary-text) }

/* A wall of prints. One that's on the press has its target pinned to a corner. */
.wall {
  display: grid;
  grid-template-columns: repeat(auto-fill, minmax(min(13rem, 40%), 1fr));
  gap: 1.75rem 1.5rem;
  padding: 0;
  list-style: none;
}
.wall li { display: grid; gap: 0.15rem; align-content: start; margin: 0; overflow-wrap: anywhere }
.wall li > p, .clubs li > p, .layers p, .with-sidebar section > p { margin: 0 }
.wall h3 { margin-top: 0.7rem; font: 600 1.1rem/1.25 var(--font-heading) }
.wall .badge { justify-self: start; max-width: 100%; margin-top: 0.25rem; white-space: normal }
.mount { position: relative }
.mount > * + * { position: absolute; inset: auto -2.5% -2.5% auto; width: 38%; padding: 2% }

.clubs { display: grid; grid-template-columns: repeat(auto-fill, minmax(16rem, 1fr)); gap: 1.5rem }
.clubs ul { display: contents }
.clubs .empty { grid-column: 1 / -2; margin: 0 }
.clubs form { gap: 0.75rem; margin: 0; border-style: dashed; background: none }
.clubs li {
  display: grid;
  gap: 0.4rem;
  align-content: start;
  justify-items: start;
  margin: 0;
  overflow-wrap: anywhere;
}
.clubs h3 { font: 600 1.2rem/1.25 var(--font-heading) }

.with-sidebar {
  display: grid;
  grid-template-columns: minmax(0, 1fr) 19rem;
  gap: 3rem;
  align-items: start;
}
.with-sidebar > * { gap: 2.25rem }
.with-sidebar section { gap: 0.75rem }
.relay { display: grid; gap: 0.5rem; padding: 0; list-style: none }
.relay li { margin: 0 }
.member-row { display: flex; flex: 1; gap: 0.6rem; align-items: center; min-width: 0 }
.member { display: grid; flex: 1; line-height: 1.25; overflow-wrap: anywhere }

.welcome {
  display: grid;
  grid-template-columns: minmax(0, 1fr) 24rem;
  gap: 4rem;
  align-items: center;
}
.welcome h1 { font-size: clamp(2rem, 5vw, 3.4rem); line-height: 1.05 }
.welcome .muted:not(small) { max-width: 34rem; font-size: 1.1rem }
.demo {
  display: grid;
  grid-template-columns: repeat(4, 1fr);
  gap: 2rem;
  padding: 0;
  list-style: none;
}
.demo li { display: grid; gap: 0.75rem; margin: 0 }
.how-to-play p:not(.ink) { color: var(--muted-foreground) }

@media (width < 52rem) {
  .demo { grid-template-columns: 1fr 1fr; gap: 1.25rem }
  .welcome, .with-sidebar { grid-template-columns: minmax(0, 1fr); gap: 1.5rem }
}
