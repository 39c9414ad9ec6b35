<svg xmlns="http://www.w3.org/2000/svg" viewBox="0 0 32 32"><rect width="32" height="32" rx="7" fill="#0c1524"/><path d="M4 14l11 3V6h2l5 20h6" fill="none" stroke="#ffd34d" stroke-width="2.5" stroke-linejoin="round"/></svg>
