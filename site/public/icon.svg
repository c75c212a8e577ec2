<svg xmlns="http://www.w3.org/2000/svg" viewBox="0 0 32 32">
  <rect x="1" y="6" width="30" height="18" rx="4" fill="#f2c230"/>
  <path d="M4 9h24v7H4z" fill="#17304f"/>
  <path d="M1 18h30v2.5H1z" fill="#c8372d"/>
  <circle cx="9" cy="25" r="3.5" fill="#1c2430"/>
  <circle cx="23" cy="25" r="3.5" fill="#1c2430"/>
</svg>
