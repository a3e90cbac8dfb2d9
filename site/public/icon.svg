<svg xmlns="http://www.w3.org/2000/svg" viewBox="0 0 32 32"><rect width="32" height="32" rx="7" fill="#8a2b32"/><path d="M8 24 5 10l6 5 5-8 5 8 6-5-3 14z" fill="#d9ae4a"/></svg>
