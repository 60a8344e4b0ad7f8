@import "stet/look";

@palette { color: #17663a; gray: warm; buttons: ink }

/* The page is read in sunlight and pressed with gloves, so it's always dark on pale, and large. */
:root {
  --font-size: 1.25rem;
  --radius: 14px;
  --ground: #f8f5ec;
  --paper: #fffefa;
  --ink: #15191b;
  --soft-ink: #4b4f4d;
  --line: #d5cfbd;
  --shade: #ebe6d6;
  --good: #12572f;
  --pale-good: #bfe8c6;
  --bad: #9a1f14;
  --pale-bad: #fbd5cc;
  --marker: #ffd84d;
  --glove: 4rem;
}

@media (max-width: 45rem), (max-height: 44rem) {
  :root { --glove: 3.25rem }
}

body {
  margin: 0;
  background: var(--ground);
  color: var(--ink);
  font-variant-numeric: tabular-nums;
}

h1, h2, p { margin: 0 }
h1 { font-size: 2rem; font-weight: 800; line-height: 1.1 }
h2 { font-size: 1.5rem; font-weight: 800 }

button {
  min-height: var(--glove);
  min-width: var(--glove);
  padding: 0 1.25rem;
  border: 2px solid var(--ink);
  border-radius: var(--radius);
  background: var(--paper);
  box-shadow: 0 3px 0 var(--ink);
  color: var(--ink);
  font-size: 1.25rem;
  font-weight: 700;
  touch-action: manipulation;
  user-select: none;
}

button:active { translate: 0 2px; box-shadow: 0 1px 0 var(--ink) }
button:disabled { opacity: 0.4; box-shadow: none }
button.primary { background: var(--marker) }
button.danger { background: var(--pale-bad) }

progress { width: 100%; height: 1.1rem; border: 2px solid var(--ink); border-radius: 1rem; background: var(--paper); overflow: hidden }
progress::-webkit-progress-bar { height: 100%; background: none }

.soft { color: var(--soft-ink) }

/* A screen that has one thing to say. */
.notice {
  flex: 1;
  display: flex;
  flex-direction: column;
  align-items: center;
  justify-content: center;
  gap: 1.5rem;
  text-align: center;
}

.notice h1 { font-size: clamp(2.25rem, 8vmin, 4.5rem); letter-spacing: -0.02em }
.notice p { max-width: 42rem; font-size: clamp(1.2rem, 3.2vmin, 1.6rem) }
.notice .row { justify-content: center; gap: 1rem }
.notice button { min-height: 5.5rem; padding: 0 2rem; font-size: 1.5rem }

/* A screen with the number pad on one side. */
.beside-pad { display: grid; grid-template-columns: minmax(0, 1fr); gap: 1.5rem }

@media (min-width: 56rem) {
  .beside-pad { flex: 1; grid-template: minmax(0, 1fr) / minmax(0, 10fr) minmax(0, 11fr); min-height: 26rem }
}

[role="tablist"] {
  flex: none;
  display: grid;
  grid-template-columns: 1fr 1fr 1.25fr repeat(4, 1fr);
  gap: 0.35rem;
  width: auto;
  margin: 0;
  padding: 0.4rem 0.5rem;
  border-bottom: 2px solid var(--line);
  background: var(--shade);
}

[role="tab"] { flex-direction: column; justify-content: center; gap: 0; margin: 0; padding: 0; border-color: transparent; background: none; box-shadow: none }
[role="tab"][aria-selected="true"] { border-color: var(--ink); background: var(--paper) }

@media (max-width: 45rem) {
  .notice :is(.row, button) { width: 100%; min-height: 4rem }
  [role="tablist"] { grid-template-columns: 1fr 1fr 1.3fr 1fr; gap: 0 }
}

/* A heading, and then its buttons. */
.heading { display: flex; flex-wrap: wrap; align-items: center; gap: 0.75rem }
.heading > :first-child { flex: 1 1 auto }

dialog { width: min(36rem, 100vw - 1rem); max-width: none; max-height: calc(100dvh - 1rem); padding: 1.25rem; border: 2px solid var(--ink); background: var(--ground) }

/* A tank's heading has one more button, and the pad under it has to stay in sight. */
dialog.correction-tank { width: min(47rem, 100vw - 1rem) }

@media (max-width: 45rem) {
  .correction-tank .heading button { padding: 0 0.6rem }
}

dialog h2 { font-size: 1.6rem }
dialog > p { margin-block: 0.5rem 1.25rem; color: var(--ink) }
dialog .stack button { width: 100% }
.confirm-buttons { gap: 1rem }
.confirm-buttons button { flex: 1 }

.yard-table { align-self: start; width: 100%; margin: 0; padding: 0; max-height: 60dvh; border: 2px solid var(--line); border-radius: var(--radius); background: var(--paper); --row-background: var(--paper) }
.yard-table table { font-size: 1.2rem }
.yard-table :is(th, td) { padding: 0.3rem 0.6rem 0.4rem }
.yard-table strong { font-size: 1.6rem; font-weight: 800 }
.yard-table th button { min-width: 0; min-height: 2.75rem; margin: 0; padding: 0; border: 0; background: none; box-shadow: none; color: var(--ink); font-size: 1.05rem }

/* A row's button stays in reach when a phone has to scroll the table sideways. */
.yard-table td:last-child:has(button) { position: sticky; right: 0; background: var(--paper) }
button.square { padding: 0 }

@media (min-width: 56rem) {
  .beside-pad .yard-table { max-height: 100% }
}

@media print {
  [role="tablist"], .heading button { display: none }
}
