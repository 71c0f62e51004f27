<svg xmlns="http://www.w3.org/2000/svg" viewBox="0 0 32 32">
  <path d="M6 15a10 9 0 0 1 20 0z" fill="#f9caae"/>
  <path d="M1 14h30a15 14 0 0 1-9 13v3H10v-3a15 14 0 0 1-9-13z" fill="#f06a2a"/>
</svg>
