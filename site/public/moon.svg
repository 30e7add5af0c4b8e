<svg xmlns="http://www.w3.org/2000/svg" viewBox="0 0 32 32"><rect width="32" height="32" rx="7" fill="#171a3d"/><circle cx="16" cy="16" r="10" fill="#ffd479"/><circle cx="21" cy="12" r="8" fill="#171a3d"/></svg>
