<svg xmlns="http://www.w3.org/2000/svg" viewBox="0 0 32 32">
  <circle cx="16" cy="16" r="14.5" fill="#223034" stroke="#b97846" stroke-width="3"/>
  <path d="M8 17l3-6 7-2 6 5-1 7-8 2z" fill="#ffd23f"/>
</svg>
