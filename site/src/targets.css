.targets { position: absolute; inset: 0; container-type: inline-size; outline: none }

.target {
  position: absolute;
  display: grid;
  place-items: center;
  min-height: 0;
  padding: 0;
  border-radius: 2cqw;
  translate: -50% -50%;
  background: none;
  cursor: default;
  -webkit-tap-highlight-color: transparent;
}

.target:focus-visible { outline: 2px solid white; outline-offset: -2px }

.commanded { cursor: pointer }
.commanded:hover { box-shadow: inset 0 0 0 2px color-mix(in srgb, var(--bright) 55%, transparent) }
.guest[aria-pressed="true"] { box-shadow: inset 0 0 0 2.5px var(--bright) }
.planning .guest[aria-pressed="true"] { background: rgb(255 143 177 / 0.16); box-shadow: none }

.destination { cursor: pointer }

.destination span {
  display: flex;
  align-items: center;
  justify-content: center;
  gap: 0.3cqw;
  min-width: 7cqw;
  padding: 0 1.2cqw;
  border: 2px solid var(--bright);
  border-radius: 99px;
  background: color-mix(in srgb, var(--deep) 80%, transparent);
  box-shadow: 0 0 3cqw color-mix(in srgb, var(--bright) 60%, transparent);
  color: var(--light);
  font: 700 max(10px, 2.2cqw) / 6cqw var(--font-heading);
  white-space: nowrap;
  transition: scale 0.15s;
}

.destination:hover span { scale: 1.15 }
.guard-sign { display: flex }
.hinted span { background: var(--light); color: var(--deep); scale: 1.2 }
.gift { --bright: #ff6b6b; --deep: #7a1020; --light: white }

.threat {
  position: absolute;
  width: 4.5cqw;
  aspect-ratio: 1;
  border: 2px dashed var(--bright);
  border-radius: 50%;
  translate: -50% -50%;
  pointer-events: none;
}

/* A badge is sized for a finger, but never so large for its board that it reaches a link's number. */
.trade-badge {
  --size: clamp(4.6cqw, 24px, 8cqw);
  position: absolute;
  z-index: 1;
  display: flex;
  align-items: center;
  justify-content: center;
  gap: 0;
  width: auto;
  min-width: var(--size);
  height: var(--size);
  min-height: 0;
  padding: 0 0.7cqw;
  border-radius: 99px;
  background: var(--ribbon);
  box-shadow: 0 1px 6px rgb(0 0 0 / 0.6);
  color: #4a0f26;
  font-size: clamp(2.2cqw, 11px, 3.7cqw);
  font-weight: 700;
  translate: -50% -50%;
  cursor: pointer;
  transition: scale 0.15s;
}

.restart { border: 1.5px dashed var(--ivory); background: var(--night); color: var(--ivory) }
.trade-badge:hover { scale: 1.15 }
