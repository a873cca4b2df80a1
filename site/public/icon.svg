<svg xmlns="http://www.w3.org/2000/svg" viewBox="0 0 32 32"><rect width="32" height="32" rx="7" fill="#141a33"/><g fill="none" stroke-width="4" stroke-linecap="round"><path d="M5 10h22" stroke="#ff94d3"/><path d="M5 22h22" stroke="#6fb0ff"/><path d="M5 10h6c6 0 4 12 10 12h6" stroke="#ffd366"/></g></svg>
