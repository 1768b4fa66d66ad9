.targets { position: absolute; inset: 0; container-type: inline-size; outline: none }

.target {
  position: absolute;
  display: grid;
  place-items: center;
  min-height: 0;
  padding: 0;
  border-radius: 2cqw;
  translate: -50% -50%;
  background: none;
  cursor: default;
  -webkit-tap-highlight-color: transparent;
}

.target:focus-visible { outline: 2px solid white; outline-offset: -2px }

.commanded { cursor: pointer }
.commanded:hover { box-shadow: inset 0 0 0 2px color-mix(in srgb, var(--bright) 55%, transparent) }
.guest[aria-pressed="true"] { box-shadow: inset 0 0 0 2.5px var(--bright) }

.destination { cursor: pointer }

.destination span {
  min-width: 6.5cqw;
  padding: 0 1.2cqw;
  border: 2px solid var(--bright);
  border-radius: 99px;
  background: color-mix(in srgb, var(--deep) 80%, transparent);
  box-shadow: 0 0 3cqw color-mix(in srgb, var(--bright) 60%, transparent);
  color: var(--light);
  font: 700 max(10px, 2.2cqw) / 6cqw var(--font-heading);
  text-align: center;
  white-space: nowrap;
  transition: scale 0.15s;
}

.destination:hover span { scale: 1.15 }
.gift { --bright: #ff6b6b; --deep: #7a1020; --light: white }
