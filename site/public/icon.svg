<svg xmlns="http://www.w3.org/2000/svg" viewBox="0 0 16 16">
  <path d="M1 1h4v14H1z" fill="#47729c"/>
  <path d="M6 1h4v6H6z" fill="#cf4a3c"/>
  <path d="M11 7h4v8h-4z" fill="#25784f"/>
</svg>
