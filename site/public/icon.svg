<svg xmlns="http://www.w3.org/2000/svg" viewBox="0 0 32 32">
  <path d="M4 16c8-2 12-6 14-14 1 8 4 12 10 14z" fill="#f6cd55"/>
  <path d="M1 15h30a15 15 0 0 1-30 0" fill="#27539c"/>
</svg>
