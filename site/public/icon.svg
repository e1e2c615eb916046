<svg xmlns="http://www.w3.org/2000/svg" viewBox="0 0 32 32" fill="none" stroke-width="2.5" stroke-linecap="round">
  <rect width="32" height="32" rx="7" fill="#082749"/>
  <path d="M4 16q6-16 12 0t12 0" stroke="#ffd070"/>
  <path d="M4 16q6 12 12 0t12 0" stroke="#6edcfa"/>
</svg>
