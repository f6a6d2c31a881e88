<svg xmlns="http://www.w3.org/2000/svg" viewBox="0 0 32 32">
  <path fill="#b9884a" d="M4 11 0 4h11l4 7zm24 0 4-7H21l-4 7z"/>
  <path fill="#d6a869" d="M4 11h24v19H4z"/>
  <path fill="#ce1126" d="m16 26-5-5a3.2 3.2 0 0 1 5-4 3.2 3.2 0 0 1 5 4z"/>
</svg>
