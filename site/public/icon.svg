<svg xmlns="http://www.w3.org/2000/svg" viewBox="0 0 32 32">
  <rect width="32" height="32" rx="7" fill="#0d1320"/>
  <path d="M7 26V16a9 9 0 0 1 18 0v10zM16 3v9" fill="none" stroke="#c9a76c" stroke-width="2"/>
  <circle cx="16" cy="17" r="4.5" fill="#ffd27a"/>
</svg>
