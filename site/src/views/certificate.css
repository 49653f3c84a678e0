.certificate {
  display: grid;
  grid-template-columns: minmax(0, 1fr);
  justify-items: center;
  gap: 1rem;
  padding: 2.6rem clamp(1.6rem, 6vw, 3.5rem) 2rem;
  outline: 5px double var(--green);
  outline-offset: -15px;
  background: repeating-radial-gradient(circle at 50% 38%, transparent 0 9px, #b98a1f0b 9px 11px), var(--paper);
  box-shadow: var(--shadow);
  font: 1.05rem / 1.4 var(--font-heading);
  text-align: center;
}

.eyebrow { color: var(--green); font-family: var(--font-sans) }
.date { white-space: nowrap }
h1 { outline: none; font-size: clamp(1.6rem, 5vw, 2.3rem); font-weight: 400 }
.bearer { display: grid; grid-template-columns: minmax(0, 1fr); justify-items: center; gap: 0; width: 100%; font: inherit }

/* A hidden copy of the name gives the field its height, since older phones have no field-sizing. */
.bearer::after { content: attr(data-name) " "; visibility: hidden }

.bearer::after, .bearer textarea {
  grid-area: 2 / 1;
  width: min(100%, 28rem);
  padding: 0.35rem 0.25rem;
  border: 0;
  border-bottom: 1px solid var(--faded);
  font: 700 1.35rem / 1.25 var(--font-typed);
  text-align: center;
  white-space: pre-wrap;
  overflow-wrap: anywhere;
}

.bearer textarea {
  min-height: 0;
  max-height: none;
  overflow: hidden;
  border-radius: 0;
  background: none;
  box-shadow: none;
  field-sizing: fixed;
  resize: none;
}

.award strong { display: block; color: var(--green); font-size: clamp(1.9rem, 7vw, 3rem); line-height: 1.2 }

.delays {
  display: grid;
  grid-template-columns: repeat(auto-fit, minmax(min(15rem, 100%), 1fr));
  gap: 1.2rem;
  width: 100%;
  padding-block: 1.1rem;
  border-block: 1px solid #24493b55;
  font: 0.95rem / 1.45 var(--font-sans);
  text-align: center;
}

.delays > div { display: block }
.delay { font: 700 3rem / 1.2 var(--font-sign); letter-spacing: -0.03em }
.margin { color: var(--faded); font-size: 0.85rem }

footer { display: grid; grid-template-columns: 1fr auto 1fr; align-items: center; gap: min(2.5rem, 3vw); width: 100% }
footer b, footer i { font-size: clamp(1rem, 4vw, 1.5rem) }
footer i { display: block; rotate: -4deg }
footer span { display: block; border-top: 1px solid var(--faded); color: var(--faded); font-size: 0.85rem }

.seal { width: min(6rem, 20vw); fill: var(--brass); rotate: -10deg }
.seal circle, .seal path { stroke: #80601a }
.seal text { fill: #80601a; font: 700 42px var(--font-heading); text-anchor: middle }

.no-verdict {
  margin-block: 1.5rem;
  padding-inline: 0.4em;
  border: 0.16em double;
  color: var(--red);
  font: 700 clamp(2rem, 9vw, 3.6rem) / 1.4 var(--font-typed);
  text-transform: uppercase;
  rotate: -5deg;
}

.reason { max-width: 34rem; font-size: 1.2rem }
