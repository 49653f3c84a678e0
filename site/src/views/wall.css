.wall {
  display: flex;
  justify-content: space-between;
  width: 100%;
}

.place {
  position: relative;
  width: var(--sign-width, 46%);
  aspect-ratio: 300 / 230;
}

/* The paint is less faded where signs have hung. */
.place::before {
  content: "";
  position: absolute;
  inset: 18.5% 1% 1%;
  border: 2px dashed #24493b30;
  border-radius: 5% / 8%;
  background: #24493b0d;
}

/* The nail. */
.place::after {
  content: "";
  position: absolute;
  top: 0;
  left: 48%;
  width: 4%;
  aspect-ratio: 1;
  border-radius: 50%;
  background: radial-gradient(circle at 35% 30%, #f8e3a0, #80601a);
  box-shadow: 0 1px 2px #0007;
}

.hung { position: absolute; inset: 0 }
.plate { display: block; width: 100%; fill: currentColor; filter: drop-shadow(0 5px 5px #0004) }
.cord { fill: none; stroke: #6b5c3e; stroke-width: 2.5 }
.enamel { fill: var(--enamel) }
.border { fill: none; stroke: currentColor; stroke-width: 3 }
text { font: 700 66px var(--font-sign); text-anchor: middle }

.to-left, .to-right { --across: 0; animation: drop 0.3s 0.14s ease-in forwards }
.place-right .to-left { --across: -130% }
.place-left .to-right { --across: 130% }

@keyframes drop {
  80% { opacity: 1 }
  to { translate: var(--across) 34dvh; scale: 0.7 0.25; opacity: 0 }
}
