<svg xmlns="http://www.w3.org/2000/svg" viewBox="0 0 32 32"><rect width="32" height="32" rx="7" fill="#123236"/><rect x="4" y="8" width="24" height="17" rx="2" fill="#fbf3e2"/><path d="M4 9l12 9 12-9" fill="none" stroke="#d9b25f" stroke-width="1.5"/><circle cx="16" cy="18" r="4" fill="#e0475b"/></svg>
