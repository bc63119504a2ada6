<svg xmlns="http://www.w3.org/2000/svg" viewBox="0 0 32 32">
  <path d="M16 31V9" stroke="#3f7d34" stroke-width="3"/>
  <path d="M16 25Q3 27 1 14Q14 12 16 25Z" fill="#3f7d34"/>
  <path d="M16 17Q17 2 31 3Q32 18 16 17Z" fill="#f2b01e"/>
</svg>
