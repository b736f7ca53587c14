<svg xmlns="http://www.w3.org/2000/svg" viewBox="0 0 32 32"><path fill="#e0a04a" d="M16 3c-6 0-8 3-8 9s-2 11-6 15c8 3 20 3 28 0-4-4-6-9-6-15s-2-9-8-9z"/></svg>
