.welcome { display: grid; align-content: center; gap: 1.5rem 4rem; min-height: 100dvh }
.welcome > hgroup, .form { margin: 0 }
h1 { font-size: clamp(1.7rem, 4vw, 2.4rem) }
p { font-size: 1.05rem }

@media (min-width: 52rem) {
  .welcome { grid-template-columns: minmax(0, 30rem) 22rem; justify-content: center }
  .form { grid-area: 1 / 2 / 3; align-self: center }
}
