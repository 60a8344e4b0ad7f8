.pad-form { display: flex; flex-direction: column; gap: 0.35rem; min-width: 0 }

.fields { display: grid; grid-template-columns: 1fr 1fr; gap: 0.75rem }
label { gap: 0.15rem; font-size: 1.1rem; font-weight: 700 }

input {
  width: 100%;
  height: var(--glove);
  padding: 0;
  border: 2px solid var(--soft-ink);
  border-radius: var(--radius);
  background: var(--paper);
  color: var(--ink);
  font-size: 2.6rem;
  font-weight: 800;
  text-align: center;
}

input:placeholder-shown { caret-color: transparent }
input::placeholder { color: #6b706d }
.current input { border-color: var(--ink); outline: 3px solid var(--ink); outline-offset: -3px; background: #fff4c7 }

.mistake { min-height: 1.3em; color: var(--bad); font-size: 1.15rem; font-weight: 700; line-height: 1.3 }

.pad { flex: 1; display: grid; grid-template: repeat(4, 1fr) / repeat(4, minmax(0, 1fr)); gap: 0.65rem; max-height: 28rem }
.pad button { height: auto; padding: 0; font-size: 2.25rem; white-space: normal }
.pad .word { font-size: 1.35rem; line-height: 1.15 }
.backspace { grid-area: 1 / 4 }
.go { grid-area: 2 / 4 / 5 }

@media (max-width: 30rem) {
  .one-field label { display: flex; flex-direction: row; align-items: center; gap: 0.75rem; white-space: nowrap }
}
