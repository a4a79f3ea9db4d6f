<svg xmlns="http://www.w3.org/2000/svg" viewBox="0 0 8 8" shape-rendering="crispEdges">
  <path fill="#1d2b4a" d="M0 0h8v8H0z"/>
  <path fill="#ecd096" d="M3 1h3v1H4v1h1V2h1v6H5V7H3V5H1V4h1V3h1z"/>
  <path fill="#c9784f" d="M6 1h2v7H6z"/>
</svg>
