@media (prefers-reduced-motion: no-preference) {
  .confetti { transform-box: fill-box; transform-origin: center; animation: flutter 4s linear; }
}

@keyframes flutter {
  to { transform: translate(30px, 860px) rotate(900deg); }
}
