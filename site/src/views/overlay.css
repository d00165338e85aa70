/* The two inks multiply to nearly black where the shapes coincide. */
.member { fill: #ee7b3c; }
.offer { fill: #2f8fc4; mix-blend-mode: multiply; }

/* No theme has two inks to spare, so these bring their own ground, and add up to nearly white. */
@media (forced-colors: active) {
  .overlay { forced-color-adjust: none; background: black; border-radius: 0.5rem; }
  .member { fill: #ff9440; }
  .offer { fill: #40b0ff; mix-blend-mode: screen; }
}
