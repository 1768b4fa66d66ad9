#finale { outline: none; scroll-margin: 0.5rem }

.finale {
  position: relative;
  display: grid;
  gap: 0.5rem;
  padding: 0.75rem;
  border: 2px solid var(--bright);
  border-radius: 12px;
  background: var(--night);
  box-shadow: inset 0 0 30px color-mix(in srgb, var(--bright) 25%, transparent);
  font-size: 0.9rem;
  animation: appear 0.5s ease-out;
}

h2 { padding-inline-end: 2.25rem; color: var(--bright); font-size: 1.6rem; line-height: 1.1 }
.put-away { position: absolute; top: 0.5rem; right: 0.5rem }
.row { --gap: 0.4rem }
.row p { color: var(--faded) }

.confetti { position: absolute; inset: 0; pointer-events: none }
.unseen { visibility: hidden }

i {
  position: absolute;
  top: -3%;
  width: 1.2%;
  height: 2%;
  background: var(--bright);
  animation: fall 3.2s ease-in 2;
}

i:nth-child(3n) { background: var(--ribbon); animation-duration: 3.9s }
i:nth-child(3n + 1) { background: var(--light); animation-duration: 2.7s }

@keyframes appear { from { opacity: 0 } }
@keyframes fall { to { top: 103%; rotate: 1 1 1 900deg } }
