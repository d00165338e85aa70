/* The two inks multiply to nearly black where the shapes coincide. */
.member { fill: #ee7b3c; }
.offer { fill: #2f8fc4; mix-blend-mode: multiply; }
