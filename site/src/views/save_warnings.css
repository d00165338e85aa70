.question { display: flex; flex-wrap: wrap; align-items: center; gap: 0.6rem 1.25rem; margin-bottom: 1rem; }
.question p { flex: 1 1 20rem; margin: 0; }
