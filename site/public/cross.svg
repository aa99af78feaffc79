<svg xmlns="http://www.w3.org/2000/svg" viewBox="0 0 10 10" fill="none" stroke-linecap="round">
  <path d="M2.5 2.5l5 5m0-5l-5 5" stroke="#fff" stroke-width="3"/>
  <path d="M2.5 2.5l5 5m0-5l-5 5" stroke="#b3141c" stroke-width="1.3"/>
</svg>
