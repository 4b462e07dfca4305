<svg xmlns="http://www.w3.org/2000/svg" viewBox="0 0 32 32">
  <path d="M7 3h21a4 4 0 0 1 4 4v18a4 4 0 0 1-4 4H4a4 4 0 0 1-4-4V10z" fill="#0f6b78"/>
  <g fill="#fff">
    <circle cx="8" cy="12" r="3"/><circle cx="8" cy="21" r="3"/>
    <g opacity=".65"><circle cx="16.5" cy="12" r="3"/><circle cx="16.5" cy="21" r="3"/></g>
    <g opacity=".3"><circle cx="25" cy="12" r="3"/><circle cx="25" cy="21" r="3"/></g>
  </g>
</svg>
