<svg xmlns="http://www.w3.org/2000/svg" viewBox="0 0 32 32">
  <path d="M18 1C18 9 24 14 24 22A8 8 0 0 1 8 22C8 14 15 10 18 1Z" fill="#ff9628"/>
  <path d="M17 12C17 17 20 19 20 23A4 4 0 0 1 12 23C12 19 15 17 17 12Z" fill="#fff3b4"/>
</svg>
