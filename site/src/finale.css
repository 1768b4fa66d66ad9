.finale {
  position: absolute;
  top: 50%;
  left: 50%;
  display: grid;
  gap: 0.6rem;
  justify-items: center;
  width: min(22rem, 86%);
  padding: 1.1rem;
  border: 2px solid var(--bright);
  border-radius: 16px;
  background: var(--night);
  box-shadow: 0 0 50px color-mix(in srgb, var(--bright) 45%, transparent);
  text-align: center;
  translate: -50% -50%;
  animation: appear 0.5s ease-out;
}

h2 { color: var(--bright); font-size: 2rem; line-height: 1.1 }

.confetti { position: absolute; inset: 0; pointer-events: none }

i {
  position: absolute;
  top: -3%;
  width: 1.2%;
  height: 2%;
  background: var(--bright);
  animation: fall 3.2s ease-in 2;
}

i:nth-child(3n) { background: var(--ribbon); animation-duration: 3.9s }
i:nth-child(3n + 1) { background: var(--light); animation-duration: 2.7s }

@keyframes appear { from { opacity: 0; scale: 0.85 } }
@keyframes fall { to { top: 103%; rotate: 1 1 1 900deg } }
