<svg xmlns="http://www.w3.org/2000/svg" viewBox="0 0 32 32">
  <rect width="32" height="32" rx="7" fill="#161a22"/>
  <path d="M4 12h7v8H4zM21 12h7v8h-7z" fill="#8593a8"/>
  <rect x="13" y="6" width="6" height="20" rx="2" fill="#f5b53f"/>
</svg>
