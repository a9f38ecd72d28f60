<svg xmlns="http://www.w3.org/2000/svg" viewBox="0 0 32 32">
  <rect width="32" height="32" rx="7" fill="#17664f"/>
  <path d="M21 11v10a5 5 0 0 1-10 0V9.5a3.4 3.4 0 0 1 6.8 0V20.5a1.7 1.7 0 0 1-3.4 0V12" transform="rotate(35 16 16)" fill="none" stroke="#fff" stroke-width="1.8" stroke-linecap="round"/>
</svg>
