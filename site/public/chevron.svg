<svg xmlns="http://www.w3.org/2000/svg" viewBox="0 0 22 26"><path d="M3 9l8 7 8-7" fill="none" stroke="#ffd366" stroke-opacity=".4" stroke-width="2.5" stroke-linecap="round" stroke-linejoin="round"/></svg>
