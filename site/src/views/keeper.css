.keeper { width: min(48rem, 100vw - 1rem); max-width: none; }
header { display: flex; justify-content: space-between; align-items: start; }
h2 { font-size: 1.6rem; }
.portrait { height: min(42dvh, 70vw); padding: 1.25rem; border-radius: 0.8rem; }
.portrait, .row, .panel { margin-top: 1rem; }
