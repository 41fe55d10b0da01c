<svg xmlns="http://www.w3.org/2000/svg" viewBox="0 0 40 40" stroke="#3b2b2a" stroke-width="2" stroke-linecap="round">
  <path d="M20 8C-3 0-5 38 20 39C45 38 43 0 20 8" fill="#ffab7e"/>
  <path d="M20 8Q22 0 32 2Q29 10 20 8" fill="#62b04f"/>
  <path d="M14 21h0M26 21h0" stroke-width="4"/>
</svg>
