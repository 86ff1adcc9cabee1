<svg xmlns="http://www.w3.org/2000/svg" viewBox="0 0 64 64">
  <rect width="64" height="64" rx="14" fill="#17403f"/>
  <path d="M38 9C35 24 12 32 12 44c0 10 13 11 19 7 10 5 21 1 21-8 0-6-4-9-7-10z" fill="#f3b994"/>
  <ellipse cx="36" cy="45" rx="6" ry="3.5" fill="#2b2024"/>
</svg>
