<svg xmlns="http://www.w3.org/2000/svg" viewBox="0 0 32 32">
  <rect width="32" height="32" rx="7" fill="#0c0a11"/>
  <path d="M6 11V6h7v7H9v8h17v-5h-9M17 21v7" fill="none" stroke="#ff5ea6" stroke-width="2.6" stroke-linecap="round" stroke-linejoin="round"/>
</svg>
