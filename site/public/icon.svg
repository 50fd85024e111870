<svg xmlns="http://www.w3.org/2000/svg" viewBox="0 0 32 32">
  <circle cx="16" cy="16" r="14.5" fill="#e9a83f" stroke="#8a4f14" stroke-width="2"/>
  <ellipse cx="16" cy="10" rx="8" ry="4.5" fill="#6fbe4a" stroke="#8a4f14" stroke-width="1.5"/>
</svg>
