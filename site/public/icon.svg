<svg xmlns="http://www.w3.org/2000/svg" viewBox="0 0 32 32">
  <rect width="32" height="32" rx="8" fill="#1b2050"/>
  <path d="M16 5a8 8 0 0 0-4.5 14.6V22h9v-2.4A8 8 0 0 0 16 5zM12.5 24h7v3h-7z" fill="#ffcf5c"/>
</svg>
