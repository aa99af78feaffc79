<svg xmlns="http://www.w3.org/2000/svg" viewBox="0 0 4 4" shape-rendering="crispEdges">
  <path fill="#f9d65c" d="M0 0h4v4H0z"/>
  <path fill="#f2785c" d="M0 1h3v3H0z"/>
  <path fill="#a8435a" d="M0 2h2v2H0z"/>
  <path fill="#3b3560" d="M0 3h1v1H0z"/>
</svg>
