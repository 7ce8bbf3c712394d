<svg xmlns="http://www.w3.org/2000/svg" viewBox="0 0 32 32">
  <rect width="32" height="32" rx="6" fill="#113e30"/>
  <path d="M7 9v14M12 9v8" stroke="#c4f542" stroke-width="6" stroke-linecap="round"/>
  <path d="M18 0v32" stroke="#fff" opacity=".6"/>
  <circle cx="26" cy="16" r="4" fill="#fca038"/>
</svg>
