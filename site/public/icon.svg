<svg xmlns="http://www.w3.org/2000/svg" viewBox="0 0 32 32">
  <rect width="32" height="32" rx="7" fill="#1c2b45"/>
  <path d="M5 9h10q10 3 12 16" fill="none" stroke="#f2bd42" stroke-width="3" stroke-linecap="round"/>
  <path d="M5 25q1-9 7-10q7 1 9 10" fill="none" stroke="#fff" stroke-width="3" stroke-linecap="round"/>
</svg>
