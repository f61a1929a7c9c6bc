@import "stet/look";

@palette { color: #e9b65c; gray: warm }

:root {
  --night: #14101c;
  --panel: #1f1927;
  --line: #3b3146;
  --cream: #f6ead3;
  --dim: #b3a7b5;
  --brass: #f0c069;
  --serif: "Iowan Old Style", "Palatino Linotype", Palatino, Georgia, "Liberation Serif", serif;
  --font-heading: var(--serif);
  --radius: 10px;
}

html, body { background: var(--night) }

/* Each person has one color, wherever their voice is shown. */
.voice-pomfret { --voice: #f2a35e }
.voice-teo { --voice: #8fd6a0 }
.voice-captain { --voice: #82b9f5 }
.voice-adair { --voice: #f29bc0 }
.voice-quiet { --voice: #c7b5f7 }
.voice-you { --voice: #f6ead3 }

/* And so has each way that a remark can be taken. */
.answer { color: #8fd6a0 }
.interruption { color: #ff9583 }
.change { color: var(--brass) }

/* The page narrows on a short screen, so that the whole compartment stays in view. */
.page {
  width: min(100%, 1240px, max(880px, (100dvh - 330px) * 2.5 + 32px));
  min-height: 100dvh;
  margin: 0 auto;
  padding: 0 16px 12px;
  display: flex;
  flex-direction: column;
  justify-content: center;
  background: none;
  color: var(--cream);
}

.page:focus, main:focus { outline: none }

.top { display: flex; align-items: center; gap: 24px; min-height: 56px }
.top h1 { margin: 0; font-size: 1.25rem; font-style: italic; font-weight: 400; white-space: nowrap }
.tools { display: flex }

button.primary { border-color: transparent; background: var(--brass); color: #24190a }
button.large { height: auto; padding: 14px 30px; font: 700 1.25rem/1.2 var(--serif) }
.switches { display: flex; flex-wrap: wrap; gap: 8px 28px; color: var(--dim) }
dialog { background: var(--night); border-color: var(--line) }

/* At the last station, the picture leaves room for the five stories. */
@media (min-width: 701px) and (min-height: 521px) {
  .arrived main > .compartment { max-height: max(240px, 100dvh - 450px) }
}

@media (max-width: 700px) {
  main { flex: 1; display: flex; flex-direction: column }
  .page { justify-content: start; padding-inline: 10px }
  .top { flex-wrap: wrap; gap: 0 8px; justify-content: space-between; padding: 6px 0 4px }
}

/* On a phone the ride never scrolls. If the words need more room, the picture gives it up. */
@media (max-width: 700px), (max-height: 520px) {
  .riding { height: 100dvh; padding-bottom: 6px }
  .riding main { display: flex; flex-direction: column; min-height: 0 }
  .riding main > * { flex-shrink: 0 }
  .riding main > .compartment { flex-shrink: 1; min-height: 90px }
}

/* The smallest phones need more than that, which is in src/app.css. */
