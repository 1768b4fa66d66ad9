.board {
  position: relative;
  overflow: hidden;
  border-radius: 14px;
  box-shadow: 0 0 0 1px var(--edge), 0 20px 60px rgb(0 0 0 / 0.5);
  scroll-margin: 0.5rem;
  user-select: none;
}

.board.past { box-shadow: 0 0 0 3px var(--ivory) }

svg { display: block; width: 100%; height: auto }

.layer { position: absolute; inset: 0 }
.ripples { animation: sway 4s ease-in-out infinite alternate }
@keyframes sway { from { translate: -0.9% 0; opacity: 0.5 } to { translate: 0.9% 0.2% } }

.piece { transition: translate 0.42s ease-in-out }
.afloat { transition: opacity 0.3s }
.indoors .afloat { opacity: 0 }
