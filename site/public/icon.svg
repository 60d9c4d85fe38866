<svg xmlns="http://www.w3.org/2000/svg" viewBox="-16 -16 32 32">
  <circle r="14.5" fill="#eabf91" stroke="#69432b" stroke-width="3"/>
  <path d="M-8-8h7v16h-7zM1-8h7v7h-7zM1 1h7v7h-7z" fill="#fffaf0" stroke="#211a15"/>
</svg>
