.seed { max-width: 9rem; overflow: hidden; text-overflow: ellipsis; white-space: nowrap; }
