<svg xmlns="http://www.w3.org/2000/svg" viewBox="0 0 10 10" fill="none" stroke-linecap="round" stroke-linejoin="round">
  <path d="M2.5 5.5l2 2l3-5" stroke="#fff" stroke-width="2.8"/>
  <path d="M2.5 5.5l2 2l3-5" stroke="#2b1d10" stroke-width="1.2"/>
</svg>
