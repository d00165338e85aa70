<svg xmlns="http://www.w3.org/2000/svg" viewBox="0 0 32 32"><rect width="32" height="32" rx="7" fill="#f3ead6"/><path d="M9 3C1 9 4 15 10 16l3 12h6l3-12c6-1 9-7 1-13 3 6 0 8-7 8S6 9 9 3Z"/></svg>
